// The feed to displays that have no name.
import server/scenarios { checkpoint, move_clock, send_sigterm, wait }
import ../samples { town }
import ./harness { alert, broadcast, hear, now, receive, say, send, story, with_server }

with scenarios

test "displays get each alert once, and a weaker one resumes when the stronger expires" {
  with_server(() => {
    small = alert("small 1 1 flood", town)
    _ = broadcast(small)
    expect send("display", "{each("SUBSCRIBE", "SUBSCRIBE 15,15")}\n") == ["OK 1", "ALERT {small}"]

    big = alert("big 1 2 flood", issued: now(), expires: now() + 10s)
    for sender in ["radio", "tv"] { _ = broadcast(big, sender) }
    expect receive("display") == ["UPDATE 2", "CLEAR small 1", "ALERT {big}"]

    expect receive("display", 9s) == []
    expect receive("display") == ["UPDATE 2", "CLEAR big 1", "RESUME {small}"]
  })
}

test "an update replaces its alert in one step, and one that has expired cancels it" {
  with_server(() => {
    _ = broadcast(alert("a 1 1 flood", town))
    _ = send("display", "SUBSCRIBE\n")
    update = alert("a 2 1 flood", issued: now())
    _ = broadcast(update)
    expect receive("display") == ["UPDATE 2", "CLEAR a 1", "ALERT {update}"]

    expect broadcast(alert("a 3 1 flood", issued: now(), expires: now())) == "OK a 3 expired"
    expect broadcast(update) == "OK a 2 stale"
    expect receive("display") == ["UPDATE 1", "CLEAR a 2"]
  })
}

test "an update that changes the hazard uncovers a weaker alert, in the same batch" {
  with_server(() => {
    expect broadcast(alert("a 1 9 flood")) == "OK a 1 forwarded"
    expect broadcast(alert("b 1 5 flood")) == "OK b 1 superseded by a 1"
    expect say("sign", "SUBSCRIBE 5,5") == ["OK 1", "ALERT a 1"]
    expect broadcast(alert("a 2 9 fire")) == "OK a 2 forwarded"
    expect hear("sign") == ["UPDATE 3", "CLEAR a 1", "ALERT a 2", "ALERT b 1"]
    expect story("a") == ["1 forwarded", "1 replaced", "2 forwarded"]
  })
}

test "of one warning under two IDs, a gateway gets both, and a sign the first to be issued" {
  with_server(() => {
    expect say("gateway", "SUBSCRIBE") == ["OK 0"] and say("sign", "SUBSCRIBE 5,5") == ["OK 0"]
    for id in ["radio", "tv"] {
      expect broadcast(alert("{id} 1 5 flood")) == "OK {id} 1 forwarded"
      expect hear("gateway") == ["UPDATE 1", "ALERT {id} 1"]
    }

    expect hear("sign") == ["UPDATE 1", "ALERT radio 1"]
    expect broadcast(alert("radio 2 5 flood", issued: now() - 1m)) == "OK radio 2 forwarded"
    expect hear("gateway") == ["UPDATE 2", "CLEAR radio 1", "ALERT radio 2"]
    expect hear("sign") == ["UPDATE 2", "CLEAR radio 1", "ALERT tv 1"]
  })
}

test "an alert waits for its issue time, even if that comes by the date being set" {
  with_server(() => {
    later = alert("a 1 1 flood", town, issued: now() + 1h)
    expect broadcast(later) == "OK a 1 waiting"
    expect send("display", "SUBSCRIBE\n") == ["OK 0"]
    if each(true, false) { move_clock(1h) } else { wait(1h, jumps: 4) }
    expect receive("display", 3s) == ["UPDATE 1", "ALERT {later}"]
  })
}

test "a display that sends anything more is closed, and a shutdown doesn't wait for one" {
  with_server(() => {
    for display in ["chatty", "quiet"] { expect send(display, "SUBSCRIBE\n") == ["OK 0"] }
    expect send("chatty", "ACTIVE\n") == ["ERR request"]

    since = checkpoint()
    send_sigterm()
    expect since.exit_codes() == [0] and checkpoint().at - since.at < 1000
  })
}
