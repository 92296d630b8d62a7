// What a broadcaster is told, and what the log says of its alerts.
import tasks
import server/scenarios { checkpoint }
import ../samples { town }
import ./harness { alert, ask, broadcast, receive, send, send_datagram, story, with_server }

with scenarios

test "a malformed alert is refused, and any other datagram is ignored" {
  with_server(() => {
    expect broadcast(alert("a 1 1 flood", "0,0 1,1")) == "ERR polygon"
    expect send_datagram("radio", "ERR polygon") == ""
    expect broadcast(alert("a 1 1 flood", town)) == "OK a 1 forwarded"
  })
}

test "a hazard has to be ASCII, a datagram has to be UTF-8, and ALERT has to be in capitals" {
  with_server(() => {
    text = alert("x 1 5 überflutung")
    expect broadcast(text) == "ERR hazard"
    in_latin_1 = "ALERT {text}".bytes.replace("ü", [0xfc])
    expect send_datagram("radio", in_latin_1) == "ERR fields"
    expect send_datagram("radio", "alert {alert("x 1 5 flood")}") == ""
    expect ask("WHY x") == ["OK 0"]
  })
}

test "an alert is forwarded in a standard form, and any other with its name is a duplicate" {
  with_server(() => {
    since = checkpoint()
    sent = "a 07 5 FLOOD 2020-01-01T05:30:00+05:30 2090-01-01T00:00:00.5Z 0,0 9,0 9,0 0,9 0,0"
    expect broadcast(sent) == "OK a 7 forwarded"
    expect send("gateway", "SUBSCRIBE\n")
      == ["OK 1", "ALERT a 7 5 flood 2020-01-01T00:00:00.000Z 2090-01-01T00:00:00.500Z 0,0 9,0 0,9"]

    for hazard in ["fire", "flood"] {
      expect broadcast(alert("a 7 5 {hazard}")) == "OK a 7 duplicate"
    }

    expect story("a") == ["7 forwarded", "7 duplicate"]
    expect since.log_lines().count(line => line.ends_with(`revision=7 why="duplicate"`)) == 2
  })
}

test "the log says why each alert was forwarded or dropped" {
  with_server(() => {
    since = checkpoint()
    expect broadcast(alert("big 1 2 flood")) == "OK big 1 forwarded"
    for reply in ["superseded by big 1", "duplicate"] {
      expect broadcast(alert("small 1 1 flood", town)) == "OK small 1 {reply}"
    }

    expect since.log_lines() == [
      `info: alert forwarded id="big" revision=1 why="active, and not superseded"`,
      `info: alert dropped id="small" revision=1 why="superseded by big 1"`,
      `info: alert dropped id="small" revision=1 why="duplicate"`,
    ]
  })
}

test "the log says which alert was dropped for a border that crosses itself" {
  with_server(() => {
    since = checkpoint()
    expect broadcast(alert("valley 2 1 flood", "0,0 5,5 5,0 0,5")) == "ERR polygon"
    expect since.log_lines() == [`warn: alert is malformed id="valley" revision=2 field="polygon"`]
  })
}

test "whatever is wrong with an alert, the log has as much of its name as can be read" {
  with_server(() => {
    var words = alert("valley 2 1 flood", town).words().map(word => copy word.bytes)
    bad = each(1..words.size)
    match each("cut short", "not ASCII", "not UTF-8") {
      "cut short" => words.truncate(min(bad, 8))  // Any more would still have three corners.
      "not ASCII" => words[bad].extend("é")
      else => words[bad].push(0xff)
    }

    since = checkpoint()
    reply = send_datagram("radio", concat(["ALERT ", words.join(" ")]))
    field = reply.strip_prefix("ERR ") else panic("it's refused")
    name = if bad > 1 { `id="valley" revision=2` } else { `id="valley"` }
    expect since.log_lines() == ["warn: alert is malformed {name} field=\"{field}\""]
  })
}

test "of several broadcasters that send the same alert at once, one has it forwarded" {
  with_server(() => {
    _ = send("display", "SUBSCRIBE\n")
    text = alert("a 1 1 flood", town)
    replies = simulate(only: [], () => tasks.map_index(3, i => broadcast(text, "radio-{i}")))
    expect replies.sorted() == ["OK a 1 duplicate", "OK a 1 duplicate", "OK a 1 forwarded"]
    expect receive("display") == ["UPDATE 1", "ALERT {text}"]
  })
}

test "of revisions that arrive at once, the highest stays" {
  with_server(() => {
    texts = [2, 3, 1].map(revision => alert("a {revision} 1 flood", town))
    simulate(only: [], () => {
      _ = tasks.map_index(3, i => broadcast(texts[i], "radio-{i}"))
    })

    expect send("display", "SUBSCRIBE\n") == ["OK 1", "ALERT {texts[1]}"]
  })
}
