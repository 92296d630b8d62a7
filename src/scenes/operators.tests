// The requests that an operator makes about alerts.
import server/scenarios { wait, write_bytes }
import ../samples { coast, town }
import ./harness { alert, answer_to, ask, broadcast, now, restart, story, today, with_server }

with scenarios

test "an operator can ask why an alert was dropped, even after a restart" {
  with_server(() => {
    big_expires = "{now() + 10s}"
    _ = broadcast(alert("big 1 2 flood", issued: now(), expires: now() + 10s))
    _ = broadcast(alert("small 1 1 flood", town, issued: now(), expires: now() + 20s))
    wait(30s)
    restart(:sigterm)

    expect story("small") == ["1 superseded by big 1", "1 forwarded", "1 expired"]

    // A note has the time at which the server acted, and its timers count in milliseconds.
    expect answer_to("WHY small")[1].starts_with(big_expires.trim_suffix("Z"))
    expect ask("WHY unheard-of") == ["OK 0"]
  })
}

test "a line that isn't a request closes the connection" {
  with_server(() => {
    reply =
      write_bytes("stranger", "{each("HELLO", "WHY", "WHY {"a".repeat(2_000)}")}\nWHY a\n", 1s)
    expect reply.bytes() == "ERR request\n"
    expect reply.is_closed()
  })
}

test "an operator can ask what's active, everywhere or at one point" {
  with_server(() => {
    _ = broadcast(alert("small 1 1 flood", town))
    _ = broadcast(alert("shore 1 2 flood", coast))
    _ = broadcast(alert("big 1 3 flood"))
    _ = broadcast(alert("later 1 9 flood", issued: today("17:00:00")))

    times = "2030-06-01T11:00:00.000Z 2030-06-01T18:00:00.000Z"
    expect ask("ACTIVE") == [
      "OK 3",
      "big 1 3 flood {times} forwarded",
      "shore 1 2 flood {times} forwarded",
      "small 1 1 flood {times} superseded by big 1",
    ]
    expect ask("ACTIVE 95,15")
      == ["OK 2", "big 1 3 flood {times} shown", "shore 1 2 flood {times} suppressed by big 1"]
    expect ask("ACTIVE 105,15") == ["OK 1", "shore 1 2 flood {times} shown"]
    expect ask("ACTIVE -1,15") == ["OK 0"]
  })
}
