// The feed to displays that have no name.
import server/scenarios { checkpoint, move_clock, send_sigterm, wait }
import ../samples { town }
import ./harness { alert, broadcast, now, receive, send, with_server }

with scenarios

test "displays get each alert once, and a weaker one resumes when the stronger expires" {
  with_server(() => {
    small = alert("small 1 1 flood", town)
    _ = broadcast(small)
    expect send("display", "{each("SUBSCRIBE", "SUBSCRIBE 15,15")}\n") == ["OK 1", "ALERT {small}"]

    big = alert("big 1 2 flood", issued: now(), expires: now() + 10s)
    for sender in ["radio", "tv"] { _ = broadcast(big, sender) }
    expect receive("display") == ["UPDATE 2", "CLEAR small 1", "ALERT {big}"]

    expect receive("display", 9s) == []
    expect receive("display") == ["UPDATE 2", "CLEAR big 1", "RESUME {small}"]
  })
}

test "an update replaces its alert in one step, and one that has expired cancels it" {
  with_server(() => {
    _ = broadcast(alert("a 1 1 flood", town))
    _ = send("display", "SUBSCRIBE\n")
    update = alert("a 2 1 flood", issued: now())
    _ = broadcast(update)
    expect receive("display") == ["UPDATE 2", "CLEAR a 1", "ALERT {update}"]

    expect broadcast(alert("a 3 1 flood", issued: now(), expires: now())) == "OK a 3 expired"
    expect broadcast(update) == "OK a 2 stale"
    expect receive("display") == ["UPDATE 1", "CLEAR a 2"]
  })
}

test "an alert waits for its issue time, even if that comes by the date being set" {
  with_server(() => {
    later = alert("a 1 1 flood", town, issued: now() + 1h)
    expect broadcast(later) == "OK a 1 waiting"
    expect send("display", "SUBSCRIBE\n") == ["OK 0"]
    if each(true, false) { move_clock(1h) } else { wait(1h, jumps: 4) }
    expect receive("display", 3s) == ["UPDATE 1", "ALERT {later}"]
  })
}

test "a display that sends anything more is closed, and a shutdown doesn't wait for one" {
  with_server(() => {
    for display in ["chatty", "quiet"] { expect send(display, "SUBSCRIBE\n") == ["OK 0"] }
    expect send("chatty", "ACTIVE\n") == ["ERR request"]

    since = checkpoint()
    send_sigterm()
    expect since.exit_codes() == [0] and checkpoint().at - since.at < 1000
  })
}
