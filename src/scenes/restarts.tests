// What outlasts a kill or a power failure.
import server/scenarios { kill, power_loss, start, wait }
import ../samples { region, town }
import ./harness { alert, broadcast, send, with_server }

with scenarios

test "the revisions that were seen outlast a power failure" {
  with_server(() => {
    expect broadcast(alert("a 2 1 flood", town)) == "OK a 2 forwarded"
    power_loss()
    start([])
    expect broadcast(alert("a 2 1 flood", town), "tv") == "OK a 2 duplicate"
    expect broadcast(alert("a 1 1 flood", town)) == "OK a 1 stale"
    expect broadcast(alert("a 3 1 flood", town)) == "OK a 3 forwarded"
  })
}

test "a restart brings back what a stronger alert hid, if that expired meanwhile" {
  with_server(() => {
    small = alert("small 1 1 flood", town)
    _ = broadcast(small)
    _ = broadcast(alert("big 1 2 flood", region, lasts: 10s))
    kill()
    wait(10s)
    start([])
    expect send("display", "SUBSCRIBE\n") == ["OK 1", "ALERT {small}"]
  })
}

test "whatever fails, an alert that was confirmed is kept, and isn't forwarded again" {
  with_server(() => {
    // One of the faults moves the date, so these are active for years on each side of it.
    rest = "1 flood 2020-01-01T00:00:00.000Z 2040-01-01T00:00:00.000Z {town}"
    (first, second) = ("a 1 {rest}", "a 2 {rest}")
    _ = broadcast(first)
    reply = simulate(() => broadcast(second))

    retry = broadcast(second, "tv")
    expect retry == "OK a 2 duplicate"
      or (retry == "OK a 2 forwarded" and not reply.starts_with("OK"))
    power_loss()
    start([])
    expect broadcast(first, "cable") == "OK a 1 stale"
    expect send("display", "SUBSCRIBE\n") == ["OK 1", "ALERT {second}"]
  })
}
