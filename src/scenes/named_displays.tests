// Displays that have a name, and acknowledge what they're sent.
import tasks
import server/scenarios { checkpoint, close, move_clock, send_sigterm, wait, write_bytes_until }
import ../samples { coast, town }
import ./harness {
  alert, answer_to, ask, broadcast, ends_with_error, hear, lasting_alert, restart, say, send,
  set_clock, states_logged, today, with_acknowledged_alert, with_server, Stop,
}

with scenarios

// ## Acknowledging

test "after a restart, an alert only resumes for the name that acknowledged it" {
  with_acknowledged_alert(() => {
    restart(each(Stop.all))
    expect ask("DISPLAYS") == ["OK 1", "s1 5,5 offline 0"]
    expect ask("REACH a") == ["OK 1", "s1 1 acked"]
    flood = alert("a 1 5 flood")
    expect send("again", "DISPLAY s1 5,5\n") == ["OK 1 1", "RESUME {flood}"]
    expect send("s2", "DISPLAY s2 5,5\n") == ["OK 1 1", "ALERT {flood}"]
    expect send("unnamed", "SUBSCRIBE 5,5\n") == ["OK 1", "ALERT {flood}"]
  })
}

test "an ACK covers the batches up to its own, and each revision needs one" {
  with_server(() => {
    expect say("g", "DISPLAY g") == ["OK 0 1"]
    _ = broadcast(alert("a 1 5 flood"))
    expect hear("g") == ["UPDATE 1 2", "ALERT a 1"]
    _ = broadcast(alert("b 1 5 fire"))
    expect hear("g") == ["UPDATE 1 3", "ALERT b 1"]
    expect say("g", "ACK 2") == ["SAVED 2"]

    close("g")
    expect say("g", "DISPLAY g") == ["OK 2 1", "ALERT b 1", "RESUME a 1"]
    _ = broadcast(alert("a 2 5 flood"))
    expect hear("g") == ["UPDATE 2 2", "CLEAR a 1", "ALERT a 2"]
    expect ask("DISPLAYS") == ["OK 1", "g gateway online 2"]
    expect say("g", "ACK 2") == ["SAVED 2"]
    expect ask("DISPLAYS") == ["OK 1", "g gateway online 0"]
    expect say("g", "ACK 1") == []
    expect ends_with_error("g", "ACK 99\n", "request")
  })
}

test "an acknowledged alert resumes after a stronger one, even across a restart" {
  with_acknowledged_alert(() => {
    _ = broadcast(alert("x 1 9 flood"))
    expect hear("s1") == ["UPDATE 2 2", "CLEAR a 1", "ALERT x 1"]
    expect say("far", "DISPLAY far 500,500") == ["OK 0 1"]
    expect ask("REACH a") == ["OK 0"] and ask("REACH x") == ["OK 1", "s1 1 unacked"]

    restart(:kill)
    close("s1")
    for name in ["s1", "s2"] {
      expect say(name, "DISPLAY {name} 5,5") == ["OK 1 1", "ALERT x 1"]
    }

    _ = broadcast(alert("x 2 9 flood", expires: today("11:00:00")))
    expect hear("s1") == ["UPDATE 2 2", "CLEAR x 1", "RESUME a 1"]
    expect hear("s2") == ["UPDATE 2 2", "CLEAR x 1", "ALERT a 1"]
  })
}

test "a new connection takes a name over, and one at another place starts afresh" {
  with_acknowledged_alert(() => {
    expect say("second", "DISPLAY s1 5,5") == ["OK 1 1", "RESUME a 1"]
    expect ends_with_error("s1", "", "replaced")
    expect say("third", each("DISPLAY s1 6,6", "DISPLAY s1")) == ["OK 1 1", "ALERT a 1"]
    if each(false, true) { restart(:power_loss) }
    expect say("fourth", "DISPLAY s1 5,5") == ["OK 1 1", "ALERT a 1"]
  })
}

test "an acknowledgment outlasts a clock that jumps ahead, and a restart" {
  with_acknowledged_alert(() => {
    close("s1")
    move_clock(24h)
    expect say("s1", "DISPLAY s1 5,5") == ["OK 0 1"]
    expect say("s1", "ACK 1") == ["SAVED 1"]
    restart(each(Stop.all))
    set_clock(today("12:01:00"))
    expect say("again", "DISPLAY s1 5,5") == ["OK 1 1", "RESUME a 1"]
  })
}

test "a named display that sends anything but an ACK of one of its batches is closed" {
  with_server(() => {
    expect say("g", "DISPLAY g") == ["OK 0 1"]
    line = each("ACK 0", "ACK 2", "ACK -1", "ACK", "ACK 1 1", "ACK {"9".repeat(20)}", "ACTIVE", "")
    expect ends_with_error("g", each("{line}\n", "ACK {"0".repeat(2_000)}"), "request")
  })
}

test "an ACK before a bad line counts, and one after it doesn't" {
  with_server(() => {
    _ = broadcast(alert("a 1 5 flood"))
    expect say("g", "DISPLAY g") == ["OK 1 1", "ALERT a 1"]
    _ = broadcast(alert("b 1 5 fire"))
    expect hear("g") == ["UPDATE 1 2", "ALERT b 1"]
    expect ends_with_error("g", "ACK 1\nHELLO\nACK 2\n", "request")

    wait(1s)
    expect answer_to("REACH a") == ["g 1 acked"] and answer_to("REACH b") == ["g 1 unacked"]
    expect answer_to("DISPLAYS") == ["g gateway offline 1"]
  })
}

test "an ACK that's sent along with the request covers the first batch" {
  with_server(() => {
    _ = broadcast(alert("a 1 5 flood"))
    expect say("g", "DISPLAY g\nACK 1") == ["OK 1 1", "ALERT a 1", "SAVED 1"]
  })
}

test "half of a line doesn't hold up a named display's feed, or a shutdown" {
  with_server(() => {
    expect say("g", "DISPLAY g") == ["OK 0 1"] and send("g", "AC") == []
    _ = broadcast(alert("a 1 1 flood", town))
    expect hear("g") == ["UPDATE 1 2", "ALERT a 1"]
    expect send("g", "K 2\r\nACK 1\nAC") == ["SAVED 2"]

    since = checkpoint()
    send_sigterm()
    expect since.exit_codes() == [0] and checkpoint().at - since.at < 1000
  })
}

// ## Heartbeats

test "a named display gets heartbeats, and is silent if it doesn't answer, however the clock is set" {
  with_server(() => {
    since = checkpoint()
    expect say("s1", "DISPLAY s1 5,5") == ["OK 0 1"] and say("s1", "ACK 1") == ["SAVED 1"]
    expect say("unnamed", "SUBSCRIBE 5,5") == ["OK 0"]
    jump = each(0s, 24h, -24h)
    move_clock(jump)
    for number in 2..=5 {
      if number == 5 {
        wait(5s)
        expect ask("DISPLAYS") == ["OK 1", "s1 5,5 online 0"]
      }

      expect states_logged(since) == ["online"]
      expect hear("s1", 11s) == ["UPDATE 0 {number}"]
      expect 0 <= checkpoint().at - jump.ms() - since.at - 10_000 * (number - 1) < 200
    }

    move_clock(-jump)
    expect hear("unnamed", 5s) == []
    expect states_logged(since) == ["online", "silent"]
    _ = broadcast(alert("a 1 5 flood"))
    expect hear("s1") == ["UPDATE 1 6", "ALERT a 1"]
    expect ask("DISPLAYS") == ["OK 1", "s1 5,5 silent 1"]
    expect say("s1", "ACK 6") == ["SAVED 6"]
    expect ask("DISPLAYS") == ["OK 1", "s1 5,5 online 0"]
    expect hear("s1", 9s) == [] and hear("s1", 2s) == ["UPDATE 0 7"]

    close("s1")
    wait(1s)
    expect states_logged(since) == ["online", "silent", "online", "offline"]
  })
}

test "a display that has stopped reading falls silent, and can be replaced" {
  with_server(() => {
    expect say("stuck", "DISPLAY g") == ["OK 0 1"]
    border = List.filled_by(256, i => "{1_000_000 + i},{1_000_000 + i * i}").join(" ")
    for n in 0..40 { _ = broadcast(alert("a{n} 1 1 flood", border)) }
    wait(30s)
    expect ask("DISPLAYS") == ["OK 1", "g gateway silent 40"]
    expect say("fresh", "DISPLAY g")[0] == "OK 40 1"
    expect ask("DISPLAYS") == ["OK 1", "g gateway online 40"]

    rest = write_bytes_until("stuck", "ACK 2\n", 5s, reply => reply.is_closed())
    expect rest.bytes().ends_with("\nERR replaced\n")
    expect ask("DISPLAYS") == ["OK 1", "g gateway online 40"]
  })
}

// ## Operators

test "names are listed in byte order, and a sign isn't reached by an alert that it doesn't show" {
  with_server(() => {
    for text in [alert("a 3 5 flood"), alert("shore 1 9 flood", coast)] { _ = broadcast(text) }

    for request in ["b 95,15", "a9 -1,0", "a10 5,5", "Z"] { _ = say(request, "DISPLAY {request}") }
    expect answer_to("DISPLAYS")
      == ["Z gateway online 2", "a10 5,5 online 1", "a9 -1,0 online 0", "b 95,15 online 1"]
    expect ask("REACH a") == ["OK 2", "Z 3 unacked", "a10 3 unacked"]
    expect ask("REACH unheard-of") == ["OK 0"]
  })
}

test "1,000 names are kept, and forgetting an offline one makes room" {
  set_time_limit(120s)
  with_server(() => {
    for n in 0..1_000 {
      expect say("d{n}", "DISPLAY d{n}") == ["OK 0 1"]
      if n > 0 { close("d{n}") }
    }

    expect ends_with_error("refused", "DISPLAY extra\n", "full")
    expect say("d2", "DISPLAY d2") == ["OK 0 1"] and say("unnamed", "SUBSCRIBE") == ["OK 0"]
    expect ends_with_error("hasty", "FORGET d0\nDISPLAYS\n", "online")
    expect ask("FORGET d1") == ["OK 0"] and ask("FORGET nobody") == ["OK 0"]
    expect say("extra", "DISPLAY extra") == ["OK 0 1"]

    restart(:power_loss)
    names = answer_to("DISPLAYS").map(line => copy line.cut(' ').0)
    expect names.size == 1_000 and names.has("d0") and names.has("extra") and not names.has("d1")
  })
}

// ## Races

test "of several connections that take a name at once, one is left, and its place is saved" {
  with_server(() => {
    expect ask("DISPLAYS") == ["OK 0"]
    heard = simulate(only: [], () => tasks.map_index(3, i => say("c{i}", "DISPLAY s1 {i},0")))
    left = [0, 1, 2].filter(i => not (heard[i] + hear("c{i}")).has("ERR replaced"))
    expect left.size == 1
    restart(:power_loss)
    expect ask("DISPLAYS") == ["OK 1", "s1 {left[0]},0 offline 0"]
  })
}

test "whatever fails while several displays acknowledge, SAVED is never taken back" {
  with_server(() => {
    _ = broadcast(lasting_alert("a 1 1 flood"))
    for i in 0..3 {
      expect say("g{i}", "DISPLAY g{i}") == ["OK 1 1", "ALERT a 1"]
    }

    heard = simulate(() => tasks.map_index(2, i => say("g{i}", "ACK 1")))

    restart(:power_loss)
    for i, lines in heard {
      again = say("again-{i}", "DISPLAY g{i}")
      expect again == ["OK 1 1", "RESUME a 1"]
        or (again == ["OK 1 1", "ALERT a 1"] and not lines.has("SAVED 1"))
    }

    expect say("again-2", "DISPLAY g2") == ["OK 1 1", "ALERT a 1"]
  })
}
