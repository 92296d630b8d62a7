// The server's clock is set back or ahead. failing_disk.tests does that on a bad disk too.
import server/scenarios { checkpoint, move_clock, wait }
import ../samples { town }
import ./harness {
  active_verdicts, alert, broadcast, noon, now, receive, restart, send, set_clock, story, today,
  wait_until, with_server, Stop,
}

with scenarios

test "if the clock is set back, an expired alert comes back, and a replaced one stays gone" {
  with_server(() => {
    short = alert("short 1 1 fire", town, issued: now(), expires: now() + 10s)
    first = alert("a 1 1 flood", town, issued: now())
    update = alert("a 2 1 flood", town, issued: now() + 10s)
    for text in [short, first, update] { _ = broadcast(text) }
    wait(12s)
    expect send("display", "SUBSCRIBE\n") == ["OK 1", "ALERT {update}"]

    move_clock(-10s)
    expect receive("display", 3s) == ["UPDATE 1", "ALERT {short}"]
    expect broadcast(short) == "OK short 1 duplicate" and broadcast(first) == "OK a 1 stale"
    expect receive("display", 10s) == ["UPDATE 1", "CLEAR short 1"]
  })
}

test "an update that has taken over stays when the clock is set back, even after a restart" {
  with_server(() => {
    (first, update) = (alert("a 1 5 flood"), alert("a 2 5 flood", issued: today("12:00:10")))
    expect broadcast(first) == "OK a 1 forwarded" and broadcast(update) == "OK a 2 waiting"
    expect send("gateway", "SUBSCRIBE\n") == ["OK 1", "ALERT {first}"]
    wait(12s)
    expect receive("gateway") == ["UPDATE 2", "CLEAR a 1", "ALERT {update}"]

    move_clock(-10s)
    expect receive("gateway", 2s) == []
    expect active_verdicts() == ["a 2 forwarded"]
    restart(each(Stop.all))
    expect active_verdicts() == ["a 2 forwarded"]
    expect broadcast(first) == "OK a 1 stale"
  })
}

test "a cancellation stays when the clock is set back" {
  with_server(() => {
    _ = broadcast(alert("a 1 5 flood"))
    _ = send("gateway", "SUBSCRIBE\n")
    wait(10s)
    cancellation = alert("a 2 5 flood", issued: today("12:00:10"), expires: today("12:00:10"))
    expect broadcast(cancellation) == "OK a 2 expired"
    expect receive("gateway") == ["UPDATE 1", "CLEAR a 1"]

    set_clock(today("12:00:02"))
    for _ in 0..6 {
      expect receive("gateway", 2s) == [] and active_verdicts() == []
    }
  })
}

test "an update that made a lower revision stale stays when the clock is set back" {
  with_server(() => {
    expect broadcast(alert("a 2 5 flood", issued: noon)) == "OK a 2 forwarded"
    expect broadcast(alert("a 1 5 flood")) == "OK a 1 stale"
    move_clock(-10s)
    expect broadcast(alert("a 1 5 flood")) == "OK a 1 stale"
    expect active_verdicts() == ["a 2 forwarded"]
  })
}

test "an alert that replaced nothing waits again when the clock is put back" {
  with_server(() => {
    later = alert("w 1 5 flood", issued: today("14:00:00"))
    expect broadcast(later) == "OK w 1 waiting"
    expect send("gateway", "SUBSCRIBE\n") == ["OK 0"]
    set_clock(today("15:00:00"))
    expect receive("gateway", 2s) == ["UPDATE 1", "ALERT {later}"]

    set_clock(today("12:01:00"))
    expect receive("gateway", 2s) == ["UPDATE 1", "CLEAR w 1"]
    wait_until(today("13:59:57"))
    expect receive("gateway", 2s) == []
    expect receive("gateway", 2s) == ["UPDATE 1", "RESUME {later}"]
  })
}

test "warnings that only seemed to expire are back once the clock is put right" {
  with_server(() => {
    (flood, fire) = (alert("a 1 5 flood"), alert("b 1 5 fire"))
    expect broadcast(flood) == "OK a 1 forwarded"
    displays = ["SUBSCRIBE", "SUBSCRIBE 5,5"]
    for display in displays {
      expect send(display, "{display}\n") == ["OK 1", "ALERT {flood}"]
    }

    move_clock(24h)
    for display in displays { expect receive(display, 2s) == ["UPDATE 1", "CLEAR a 1"] }
    expect broadcast(fire) == "OK b 1 expired"

    since = checkpoint()
    set_clock(today("12:01:00"))
    for display in displays {
      expect receive(display, 2s) == ["UPDATE 2", "ALERT {fire}", "RESUME {flood}"]
    }

    expect story("a") == ["1 forwarded", "1 expired", "1 forwarded"]
    expect since.log_lines()
      .has(`info: alert forwarded id="a" revision=1 why="active, and not superseded"`)
    expect broadcast(flood) == "OK a 1 duplicate"
    for display in displays { expect receive(display, 2s) == [] }
  })
}

test "expired alerts come back if the clock is put right while the server is down" {
  with_server(() => {
    expect broadcast(alert("a 1 5 flood")) == "OK a 1 forwarded"
    expect broadcast(alert("t 1 2 flood", "10,10 20,10 15,20")) == "OK t 1 superseded by a 1"
    move_clock(24h)
    wait(2s)
    expect story("a").last() == "1 expired" and story("t").last() == "1 expired"

    restart(each(Stop.all), at: today("12:05:00"))
    expect active_verdicts() == ["a 1 forwarded", "t 1 superseded by a 1"]
  })
}
