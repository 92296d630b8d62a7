// Drills reach the signs and sirens, and not the gateways.
import server/scenarios { checkpoint, wait }
import ../samples { town }
import ./harness {
  active_verdicts, alert, ask, broadcast, hear, now, restart, say, story, with_server, Stop,
}

with scenarios

test "a drill reaches the signs and not the gateways, and is otherwise like any alert" {
  with_server(() => {
    expect say("gateway", "SUBSCRIBE") == ["OK 0"] and say("sign", "SUBSCRIBE 5,5") == ["OK 0"]
    drill = alert("drill:may 1 5 flood")
    expect broadcast(drill) == "OK drill:may 1 forwarded"
    expect hear("sign") == ["UPDATE 1", "ALERT drill:may 1"] and hear("gateway") == []

    _ = broadcast(alert("b 1 5 fire"))
    for display in ["gateway", "sign"] { expect hear(display) == ["UPDATE 1", "ALERT b 1"] }
    expect active_verdicts() == ["b 1 forwarded", "drill:may 1 forwarded"]
    expect broadcast(drill) == "OK drill:may 1 duplicate"
    expect story("drill:may") == ["1 forwarded", "1 duplicate"]
  })
}

test "a named sign acknowledges a drill, and a named gateway has no part in it" {
  with_server(() => {
    expect say("g", "DISPLAY g") == ["OK 0 1"] and say("s1", "DISPLAY s1 5,5") == ["OK 0 1"]
    _ = broadcast(alert("drill:may 1 5 flood"))
    expect hear("s1") == ["UPDATE 1 2", "ALERT drill:may 1"] and hear("g") == []
    expect ask("DISPLAYS") == ["OK 2", "g gateway online 0", "s1 5,5 online 1"]
    expect ask("REACH drill:may") == ["OK 1", "s1 1 unacked"]
    expect say("s1", "ACK 2") == ["SAVED 2"]
    expect ask("REACH drill:may") == ["OK 1", "s1 1 acked"]

    restart(each(Stop.all))
    expect say("g again", "DISPLAY g") == ["OK 0 1"]
    expect say("s1 again", "DISPLAY s1 5,5") == ["OK 1 1", "RESUME drill:may 1"]
  })
}

test "a drill's prefix may be in any case, and case still tells one ID from another" {
  with_server(() => {
    for n, id in ["drill:a", "DRILL:a", "Drill:b", "drill:", "drill", "drills:c", "x-drill:d"] {
      expect broadcast(alert("{id} 1 5 hazard-{n}")) == "OK {id} 1 forwarded"
    }

    expect say("sign", "SUBSCRIBE 5,5")[0] == "OK 7"
    expect say("gateway", "SUBSCRIBE")
      == ["OK 3", "ALERT drill 1", "ALERT drills:c 1", "ALERT x-drill:d 1"]
  })
}

test "drills supersede and cancel each other without a word to a gateway" {
  with_server(() => {
    expect say("gateway", "SUBSCRIBE") == ["OK 0"] and say("sign", "SUBSCRIBE 15,15") == ["OK 0"]
    expect broadcast(alert("drill:county 1 5 flood")) == "OK drill:county 1 forwarded"
    expect hear("sign") == ["UPDATE 1", "ALERT drill:county 1"]
    expect broadcast(alert("drill:town 1 2 flood", town))
      == "OK drill:town 1 superseded by drill:county 1"

    _ = broadcast(alert("drill:county 2 5 flood", issued: now(), expires: now()))
    expect hear("sign") == ["UPDATE 2", "CLEAR drill:county 1", "ALERT drill:town 1"]
    expect hear("gateway") == []
  })
}

test "a drill doesn't put off a gateway's heartbeat" {
  with_server(() => {
    since = checkpoint()
    expect say("g", "DISPLAY g") == ["OK 0 1"]
    wait(4s)
    expect broadcast(alert("drill:may 1 5 flood", issued: now(), expires: now() + 3s))
      == "OK drill:may 1 forwarded"
    expect hear("g", 11s) == ["UPDATE 0 2"]
    expect 10_000 <= checkpoint().at - since.at < 10_200
  })
}

test "a gateway has a real warning all through a stronger drill, whichever came first" {
  with_server(() => {
    expect say("gateway", each("SUBSCRIBE", "DISPLAY g")).size == 1
    (real, drill) =
      (alert("a 1 2 flood", town), alert("drill:may 1 9 flood", issued: now(), expires: now() + 5s))
    for text in if each(true, false) { [real, drill] } else { [drill, real] } {
      expect broadcast(text).ends_with(" 1 forwarded")
    }

    expect hear("gateway")[1..] == ["ALERT a 1"]
    expect active_verdicts() == ["drill:may 1 forwarded", "a 1 forwarded"]
    expect say("late", "SUBSCRIBE") == ["OK 1", "ALERT a 1"]

    expect say("sign", "SUBSCRIBE 15,15") == ["OK 1", "ALERT a 1"] and hear("sign", 6s) == []
    expect hear("gateway") == [] and story("a") == ["1 forwarded"]
  })
}

test "a real alert takes the place of a stronger drill on a siren, until it's cancelled" {
  with_server(() => {
    expect say("s1", "DISPLAY s1 15,15") == ["OK 0 1"]
    expect broadcast(alert("drill:may 1 9 flood")) == "OK drill:may 1 forwarded"
    expect hear("s1") == ["UPDATE 1 2", "ALERT drill:may 1"]
    expect broadcast(alert("river 1 2 flood")) == "OK river 1 forwarded"
    expect hear("s1") == ["UPDATE 2 3", "CLEAR drill:may 1", "ALERT river 1"]

    expect active_verdicts("ACTIVE 15,15") == ["drill:may 1 suppressed by river 1", "river 1 shown"]
    expect active_verdicts() == ["drill:may 1 forwarded", "river 1 forwarded"]
    expect ask("REACH river") == ["OK 1", "s1 1 unacked"] and ask("REACH drill:may") == ["OK 0"]
    expect ask("DISPLAYS") == ["OK 1", "s1 15,15 online 1"]

    _ = broadcast(alert("river 2 2 flood", issued: now(), expires: now()))
    expect hear("s1") == ["UPDATE 2 4", "CLEAR river 1", "RESUME drill:may 1"]
  })
}

test "a drill only reaches the signs that have no real alert for its hazard" {
  with_server(() => {
    expect broadcast(alert("town 1 0 flood", town)) == "OK town 1 forwarded"
    expect say("inside", "SUBSCRIBE 15,15") == ["OK 1", "ALERT town 1"]
    expect say("outside", "SUBSCRIBE 50,50") == ["OK 0"]
    expect broadcast(alert("drill:may 1 99 flood")) == "OK drill:may 1 forwarded"
    expect hear("outside") == ["UPDATE 1", "ALERT drill:may 1"] and hear("inside") == []

    expect broadcast(alert("drill:smoke 1 5 fire")) == "OK drill:smoke 1 forwarded"
    for sign in ["inside", "outside"] { expect hear(sign) == ["UPDATE 1", "ALERT drill:smoke 1"] }
  })
}
