// The disk is full, slow or failing.
import tasks
import time
import server/scenarios { checkpoint, close, main_host, move_clock, set_disk_fault, wait }
import ../samples { coast, region, sketch_ids, town, Few, Sketch }
import ./harness {
  active_verdicts, alert, answer_to, ask, broadcast, ends_with_error, hear, noon, now, receive,
  restart, say, send, set_clock, states_logged, story, today, wait_until, with_acknowledged_alert,
  with_server, Screen, Stop,
}

with scenarios

type Calls = Int where 0 <= it <= 99

type Trouble =
  | full
  | failing_syncs
  | dying(good_calls: Calls)  // It's full, and then even opens and reads fail.

// Runs `meanwhile` on a disk that has that trouble.
fn with_trouble(trouble: Trouble, meanwhile: fn()) {
  set_disk_fault(if trouble is :failing_syncs { :error } else { :full }, optional: true)
  main_host().edit_disk(disk => {
    if trouble is :dying(good_calls) { disk.failing_calls = [good_calls] + List.filled(9_999, 0) }
  })

  meanwhile()
  main_host().edit_disk(disk => { disk.failing_calls = [] })
  set_disk_fault(:ok)
}

// What a display hears next, which has to be at about that time.
fn hear_at(display: Str, clock: Str) -> List<Text> {
  lines = hear(display, 20s)
  expect today(clock) <= now() < today(clock) + 200ms
  lines
}

// ## The feed

test "when the disk is full, new alerts are refused, but those held still expire and resume" {
  with_server(() => {
    small = alert("small 1 1 flood", town)
    _ = broadcast(small)
    _ = broadcast(alert("big 1 2 flood", issued: now(), expires: now() + 10s))
    _ = send("display", "SUBSCRIBE\n")

    set_disk_fault(:full)
    fire = alert("fire 1 1 fire", town)
    expect broadcast(fire) == "ERR down fire 1"
    expect receive("display", 10s) == ["UPDATE 2", "CLEAR big 1", "ALERT {small}"]

    set_disk_fault(:ok)
    expect broadcast(fire) == "OK fire 1 forwarded"
    expect receive("display", 2s) == ["UPDATE 1", "ALERT {fire}"]
  })
}

test "alerts expire and resume on time while the disk hangs or fails" {
  with_server(() => {
    small = alert("small 1 1 flood", town)
    _ = broadcast(small)
    _ = broadcast(alert("big 1 2 flood", issued: now(), expires: now() + 10s))
    _ = send("display", "SUBSCRIBE\n")

    set_disk_fault(each(:error, :slow(1m)))
    expect not broadcast(alert("fire 1 1 fire", town)).starts_with("OK")
    expect receive("display", 10s) == ["UPDATE 2", "CLEAR big 1", "ALERT {small}"]
  })
}

test "whatever the disk's trouble, the feed keeps time, and all else works again afterward" (
  trouble: Trouble,
  is_busy: Bool,
) {
  with_server(() => {
    small = alert("small 1 1 flood")
    _ = broadcast(alert("big 1 9 flood", expires: today("12:00:04")))
    expect broadcast(small) == "OK small 1 superseded by big 1"
    expect broadcast(alert("later 1 5 fire", issued: today("12:00:10"))) == "OK later 1 waiting"
    expect say("gateway", "SUBSCRIBE") == ["OK 1", "ALERT big 1"]

    with_trouble(trouble, () => {
      expect hear_at("gateway", "12:00:04") == ["UPDATE 2", "CLEAR big 1", "ALERT small 1"]
      if is_busy {
        expect not broadcast(alert("drill:a 1 5 frost", coast)).starts_with("OK")
      }

      expect hear_at("gateway", "12:00:10") == ["UPDATE 1", "ALERT later 1"]
      expect say("s1", "DISPLAY s1 5,5")[0] == "OK 2 1" and say("s1", "ACK 1") == []
      expect active_verdicts() == ["later 1 forwarded", "small 1 forwarded"]
    })

    expect hear("s1", 5s) == ["SAVED 1"]
    expect broadcast(alert("new 1 5 storm"), "tv") == "OK new 1 forwarded"
    expect hear("gateway") == ["UPDATE 1", "ALERT new 1"]
    expect broadcast(small, "tv") == "OK small 1 duplicate" and story("new") == ["1 forwarded"]

    restart(:power_loss)
    expect ask("DISPLAYS") == ["OK 1", "s1 5,5 offline 1"]
  })
}

// ## What a broadcaster is told

test "an alert that was confirmed reaches the displays, even if the disk fails just after" {
  with_server(() => {
    _ = send("display", "SUBSCRIBE\n")
    texts = ["a 1 1 flood", "b 1 1 fire", "c 1 1 wind"].map(head => alert(head, town))
    set_disk_fault(:error_after(1))
    replies = simulate(only: [], () => tasks.map_index(3, i => broadcast(texts[i], "radio-{i}")))

    heard = receive("display", 10s)
    for i, reply in replies {
      if reply.starts_with("OK") { expect heard.has("ALERT {texts[i]}") }
    }
  })
}

test "an alert that's saved after ERR down is forwarded, and WHY has what the log missed" {
  with_server(() => {
    _ = send("display", "SUBSCRIBE\n")
    text = alert("a 1 1 flood", town)
    set_disk_fault(:error)
    expect broadcast(text) == "ERR down a 1"

    set_disk_fault(:ok)
    expect receive("display", 10s) == ["UPDATE 1", "ALERT {text}"]
    expect story("a") == ["1 forwarded"]
  })
}

// An alert of a burst. Each ID has its own hazard, and its last revision cancels it.
data Arrival { id: Few, revision: Few, delay: Few }

fn Arrival.name(self) -> Text { "a{@id} {@revision}" }

fn Arrival.is_cancel(self) -> Bool { @revision == 3 }

fn Arrival.text(self) -> Text {
  lasts = if @is_cancel() { 0s } else { 1h }
  alert("{@name()} 1 hazard-{@id}", town, issued: now(), expires: now() + lasts)
}

// Whether a gateway shows this revision, or a higher one that was sent.
fn Arrival.has_reached(self, showing: [Text], sent: [Arrival]) -> Bool {
  shown = showing.filter(name => name.starts_with("a{@id} "))
  sent.any(
    other => other.id == @id
      and other.revision >= @revision
      and if other.is_cancel() { shown.is_empty() } else { shown == [other.name()] }
  )
}

test "whenever the disk fails, the displays have whatever a broadcaster was told OK for" (
  burst: [Arrival; 5],
  good_syncs: Few,
) {
  with_server(() => {
    var gateway = Screen("SUBSCRIBE")
    texts = burst.map(arrival => arrival.text())
    set_disk_fault(:error_after(good_syncs), optional: true)
    replies = simulate(only: [], () => tasks.map_index(burst.size, i => {
      _ = tasks.sleep(1ms * burst[i].delay)
      broadcast(texts[i], "radio-{i}")
    }))

    showing = gateway.names()
    for i, reply in replies {
      if reply.starts_with("OK") { expect burst[i].has_reached(showing, burst) }
    }

    set_disk_fault(:ok)
    wait(10s)
    for i, text in texts {
      expect broadcast(text, "tv").starts_with("OK {burst[i].name()} ")
      expect burst[i].has_reached(gateway.names(), burst)
    }
  })
}

// ## WHY and the log

// What WHY says of an ID, with the whole seconds since `start`.
fn dated_story(id: Str, start: Moment) -> List<Text> {
  answer_to("WHY {id}").map(line => {
    (at, rest) = line.cut(' ')
    "{((time.parse(at) else panic("it's a time")) - start).seconds()}: {rest else ""}"
  })
}

// What the log says of an ID, from each line's revision on.
fn logged(id: Str, since: scenarios.Checkpoint) -> List<Text> {
  since.log_lines()
    .filter(line => line.starts_with("info"))
    .filter_map(line => copy (try line.cut_text(" id=\"{id}\" ").1))
}

test "an alert that's saved just as the disk fails goes out later, and is dated from its arrival" {
  with_server(() => {
    expect broadcast(alert("small 1 1 flood")) == "OK small 1 forwarded"
    expect say("gateway", "SUBSCRIBE") == ["OK 1", "ALERT small 1"]
    big = alert("big 1 9 flood")
    with_trouble(:failing_syncs, () => {
      wait_until(today("12:00:01"))
      expect broadcast(big) == "ERR down big 1"
      expect hear("gateway", today("12:00:06") - now()) == []
    })

    expect hear("gateway", 5s) == ["UPDATE 2", "CLEAR small 1", "ALERT big 1"]
    wait_until(today("12:00:12"))
    expect dated_story("big", noon) == ["1: 1 forwarded"]
    expect broadcast(big) == "OK big 1 duplicate"
  })
}

test "WHY and the log have a warning that came and went while the disk was in trouble" {
  with_server(() => {
    since = checkpoint()
    _ = broadcast(alert("big 1 2 flood", expires: today("12:00:03")))
    _ = broadcast(alert("small 1 1 flood", expires: today("12:00:06")))
    expect say("gateway", "SUBSCRIBE") == ["OK 1", "ALERT big 1"]
    with_trouble(each(:full, :failing_syncs, :dying(53)), () => {
      expect hear_at("gateway", "12:00:03") == ["UPDATE 2", "CLEAR big 1", "ALERT small 1"]
      expect hear_at("gateway", "12:00:06") == ["UPDATE 1", "CLEAR small 1"]
      wait_until(today("12:00:07"))
    })

    wait_until(today("12:00:12"))
    expect logged("small", since) == [
      `revision=1 why="superseded by big 1"`,
      `revision=1 why="active, and not superseded"`,
      `revision=1 why="expired"`,
    ]
    for _ in 0..2 {
      expect dated_story("small", noon)
        == ["0: 1 superseded by big 1", "3: 1 forwarded", "6: 1 expired"]
      restart(:kill)
    }
  })
}

// For each ID, what WHY and the log say once the alerts have run their course.
fn records_of(
  sketches: [Sketch],
  tag: Str,
  trouble: Trouble?,
  good_seconds: Int,
) -> List<List<Text>> {
  since = checkpoint()
  base = now() + 2s
  for sketch in sketches { _ = broadcast(sketch.text(base, 1s, tag)) }
  wait_until(base + 1s * good_seconds - 500ms)
  if trouble is some(some_trouble) { with_trouble(some_trouble, () => wait(8s)) } else { wait(8s) }

  // This may be the first that the server does on the mended disk.
  _ = broadcast(alert("other{tag} 1 1 frost", town))
  wait(10s)
  sketch_ids.map(id => {
    lines = dated_story("{id}{tag}", base - 2s) + logged("{id}{tag}", since)
    lines.map(line => line.replace(tag, ""))
  })
}

test "whatever the disk's trouble, WHY and the log end up as they would have without it" (
  sketches: [Sketch; 6],
  trouble: Trouble,
  good_seconds: Few,
) {
  set_time_limit(120s)
  with_server(() => {
    expect records_of(sketches, "-x", trouble, good_seconds)
      == records_of(sketches, "-y", none, good_seconds)
  })
}

// Some of the late ones are saved though they get ERR down, and the feed doesn't know of them.
test "WHY and the log have each alert that a gateway got, whatever arrives during the trouble" (
  sketches: [Sketch; 6],
  late: [Sketch; 2],
  trouble: Trouble,
) {
  set_time_limit(120s)
  with_server(() => {
    (since, base) = (checkpoint(), today("12:00:12"))
    for sketch in sketches { _ = broadcast(sketch.text(base, 1s)) }
    expect say("gateway", "SUBSCRIBE") == ["OK 0"]
    var got = List<(Text, Moment)>()
    with_trouble(trouble, () => {
      for n, sketch in late { _ = broadcast(sketch.text(base, 1s), "tv-{n}") }
      while now() < base + 15s {
        for line in hear("gateway") {
          if line.cut(' ') is ("ALERT" | "RESUME", some(name)) { got.push((name, now())) }
        }
      }
    })

    wait(5s)
    for (name, at) in got {
      (id, revision) = (name.cut(' ').0, name.cut(' ').1 else "")
      notes = dated_story(id, base)
      expect notes.has("{(at - base).seconds()}: {revision} forwarded")
      expect not (notes.last_where(note => note.words().get(1) == revision) else "").ends_with(
        "forwarded"
      )
      expect logged(id, since).has("revision={revision} why=\"active, and not superseded\"")
    }
  })
}

// ## A wrong clock as well

test "if the clock is set back before an expiry could be saved, the alert resumes" {
  with_server(() => {
    short = alert("short 1 1 fire", town, issued: now(), expires: now() + 10s)
    _ = broadcast(short)
    _ = send("display", "SUBSCRIBE\n")
    set_disk_fault(:full)
    expect receive("display", 12s) == ["UPDATE 1", "CLEAR short 1"]

    move_clock(-8s)
    expect receive("display", 3s) == ["UPDATE 1", "RESUME {short}"]
  })
}

test "an expired warning comes back even if the disk is failing when the clock is put right" {
  with_server(() => {
    flood = alert("a 1 5 flood")
    _ = broadcast(flood)
    _ = send("gateway", "SUBSCRIBE\n")
    move_clock(24h)
    expect receive("gateway", 2s) == ["UPDATE 1", "CLEAR a 1"]
    expect story("a").last() == "1 expired"

    set_disk_fault(each(:full, :error, :slow(1m)))
    expect not broadcast(alert("b 1 5 fire", expires: today("11:30:00"))).starts_with("OK")
    set_clock(today("12:01:00"))
    expect receive("gateway", 2s) == ["UPDATE 1", "RESUME {flood}"]
    expect active_verdicts() == ["a 1 forwarded"]
  })
}

// A revision of one alert, which is issued that many minutes after noon. The last one cancels it.
data Edit { revision: Few, issued: Few }

fn Edit.text(self) -> Text {
  issued = noon + 1m * @issued
  expires = if @revision == 3 { issued } else { today("18:00:00") }
  alert("a {@revision} 5 flood", region, issued, expires)
}

// An edit may arrive, and then the clock is set to each of these minutes in turn.
data Meddling { arrival: Edit?, minutes: [Few; 2], is_disk_full: Bool, stop: Stop? }

test "however the clock is set, displays keep the highest revision that has ever taken over" (
  steps: [Meddling; 4],
) {
  set_time_limit(120s)
  with_server(() => {
    _ = broadcast(alert("a 0 5 flood"))
    var gateway = Screen("SUBSCRIBE"), sent = List<Edit>(), highest = 0, reading = 0
    for step in steps {
      if step.arrival is some(arrival) {
        expect broadcast(arrival.text()).starts_with("OK")
        if not sent.any(other => other.revision == arrival.revision) { sent.push(arrival) }
      }

      if step.is_disk_full { set_disk_fault(:full, optional: true) }
      for minute in step.minutes {
        for other in sent {
          if other.issued <= max(reading, minute) { highest = max(highest, other.revision) }
        }

        reading = minute
        set_clock(noon + 1m * minute)
        wait(2s)
        names: List<Text> = if highest == 3 { [] } else { ["a {highest}"] }
        expect gateway.names() == names
        expect active_verdicts() == names.map(name => "{name} forwarded")
      }

      set_disk_fault(:ok)
      wait(5s)
      if step.stop is some(stop) {
        restart(stop)
        gateway.reconnect()
      }
    }
  })
}

// ## Named displays

test "while the disk fails, a new name is fed on time, and SAVED waits" {
  with_server(() => {
    _ = broadcast(alert("a 1 5 flood"))
    expect broadcast(alert("b 1 5 fire", issued: today("12:00:05"))) == "OK b 1 waiting"
    set_disk_fault(each(:full, :error))
    expect say("s1", "DISPLAY s1 5,5") == ["OK 1 1", "ALERT a 1"]
    expect hear("s1", 5s) == ["UPDATE 1 2", "ALERT b 1"]
    expect now() < today("12:00:05.2")
    expect say("s1", "ACK 2", 3s) == []
    expect ask("DISPLAYS") == ["OK 1", "s1 5,5 online 2"]
    expect ask("REACH b") == ["OK 1", "s1 1 unacked"]

    set_disk_fault(:ok)
    expect hear("s1", 5s) == ["SAVED 2"]
    expect ask("DISPLAYS") == ["OK 1", "s1 5,5 online 0"]
    restart(:power_loss)
    expect say("again", "DISPLAY s1 5,5") == ["OK 2 1", "RESUME a 1", "RESUME b 1"]
  })
}

test "a display that answers its heartbeats isn't silent while the disk fails" {
  with_acknowledged_alert(() => {
    since = checkpoint()
    set_disk_fault(each(:full, :error, :slow(29s)))  // At 30s, server/wal blocks the core.
    expect not broadcast(alert("b 1 5 fire", coast)).starts_with("OK")
    expect say("moved", "DISPLAY s1 6,6") == ["OK 1 1", "ALERT a 1"]
    for number in 1..=4 {
      expect say("moved", "ACK {number}", 11s) == ["UPDATE 0 {number + 1}"]
    }

    expect states_logged(since) == []
  })
}

test "FORGET only gets OK once it's saved, even when it's sent again" {
  with_acknowledged_alert(() => {
    close("s1")
    set_disk_fault(each(:full, :error, :slow(10s)))
    for operator in ["first", "second"] { expect ends_with_error(operator, "FORGET s1\n", "down") }

    set_disk_fault(:ok)
    wait(5s)
    expect ask("FORGET s1") == ["OK 0"]
    restart(:power_loss)
    expect say("s1", "DISPLAY s1 5,5") == ["OK 1 1", "ALERT a 1"]
  })
}

test "a name that moves away and back while the disk fails has nothing acknowledged" {
  with_acknowledged_alert(() => {
    set_disk_fault(each(:full, :error))
    expect say("away", "DISPLAY s1 6,6") == ["OK 1 1", "ALERT a 1"] and say("away", "ACK 1") == []
    expect say("back", "DISPLAY s1 5,5") == ["OK 1 1", "ALERT a 1"]

    set_disk_fault(:ok)
    wait(5s)
    expect ask("DISPLAYS") == ["OK 1", "s1 5,5 online 1"]
    restart(:power_loss)
    expect ask("DISPLAYS") == ["OK 1", "s1 5,5 offline 1"]
  })
}
