// What outlasts a kill or a power failure.
import server/scenarios
import ../samples { town }
import ./harness { alert, broadcast, lasting_alert, now, restart, send, with_server }

with scenarios

test "the revisions that were seen outlast a power failure" {
  with_server(() => {
    expect broadcast(alert("a 2 1 flood", town)) == "OK a 2 forwarded"
    restart(:power_loss)
    expect broadcast(alert("a 2 1 flood", town), "tv") == "OK a 2 duplicate"
    expect broadcast(alert("a 1 1 flood", town)) == "OK a 1 stale"
    expect broadcast(alert("a 3 1 flood", town)) == "OK a 3 forwarded"
  })
}

test "a restart brings back what a stronger alert hid, if that expired meanwhile" {
  with_server(() => {
    small = alert("small 1 1 flood", town)
    _ = broadcast(small)
    _ = broadcast(alert("big 1 2 flood", issued: now(), expires: now() + 10s))
    restart(:kill, at: now() + 10s)
    expect send("display", "SUBSCRIBE\n") == ["OK 1", "ALERT {small}"]
  })
}

test "whatever fails, an alert that was confirmed is kept, and isn't forwarded again" {
  with_server(() => {
    (first, second) = (lasting_alert("a 1 1 flood"), lasting_alert("a 2 1 flood"))
    _ = broadcast(first)
    reply = simulate(() => broadcast(second))

    retry = broadcast(second, "tv")
    expect retry == "OK a 2 duplicate"
      or (retry == "OK a 2 forwarded" and not reply.starts_with("OK"))
    restart(:power_loss)
    expect broadcast(first, "cable") == "OK a 1 stale"
    expect send("display", "SUBSCRIBE\n") == ["OK 1", "ALERT {second}"]
  })
}
