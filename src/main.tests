// These tests run the real main on a simulated network, disk and clock.
import tasks
import time
import server/scenarios {
  checkpoint, close, kill, main_host, move_clock, power_loss, send_sigterm, set_disk_fault, start,
  udp_connect_to, wait, write_bytes, write_bytes_until,
}
import ./samples {
  active_in, coast, hides, region, sketch_ids, town, verdicts_on, Few, Model, Reading, Sketch,
}

with scenarios

const udp_port: net.Port = 8091

fn with_server(scenario: fn()) {
  scenarios.run(
    main,
    settings: ["--udp", "127.0.0.1:{udp_port}", "--tcp", "127.0.0.1:8090"],
    scenario,
  )
}

fn from_now(delay: Duration) -> Text { time.format(Moment.from_ms(checkpoint().at) + delay) }

// The text of an alert that's issued now. `head` is its ID, revision, priority and hazard.
fn alert(head: Str, area: Str, lasts: Duration = 1h) -> Text {
  "{head} {from_now(0s)} {from_now(lasts)} {area}"
}

// Returns the reply, which is empty if there wasn't one.
fn send_datagram(sender: Str, text: Str) -> Text {
  udp_connect_to(sender, udp_port)
  write_bytes(sender, text, 5s).bytes().utf8_lossy().trim_end()
}

fn broadcast(alert: Str, sender: Str = "radio") -> Text { send_datagram(sender, "ALERT {alert}") }

// Sends text on the named TCP connection, which stays open. Returns what arrives within `timeout`.
fn send(connection: Str, text: Str, timeout: Duration = 1s) -> List<Text> {
  write_bytes(connection, text, timeout).bytes().utf8_lossy().lines().map(line => copy line)
}

fn receive(connection: Str, timeout: Duration = 1s) -> List<Text> { send(connection, "", timeout) }

fn ask(request: Str) -> List<Text> { send("operator", "{request}\n") }

test "the revisions that were seen outlast a power failure" {
  with_server(() => {
    expect broadcast(alert("a 2 1 flood", town)) == "OK a 2 forwarded"
    power_loss()
    start([])
    expect broadcast(alert("a 2 1 flood", town), "tv") == "OK a 2 duplicate"
    expect broadcast(alert("a 1 1 flood", town)) == "OK a 1 stale"
    expect broadcast(alert("a 3 1 flood", town)) == "OK a 3 forwarded"
  })
}

test "a malformed alert is refused, and any other datagram is ignored" {
  with_server(() => {
    expect broadcast(alert("a 1 1 flood", "0,0 1,1")) == "ERR polygon"
    expect send_datagram("radio", "ERR polygon") == ""
    expect broadcast(alert("a 1 1 flood", town)) == "OK a 1 forwarded"
  })
}

test "the log says why each alert was forwarded or dropped" {
  with_server(() => {
    since = checkpoint()
    expect broadcast(alert("big 1 2 flood", region)) == "OK big 1 forwarded"
    for reply in ["superseded by big 1", "duplicate"] {
      expect broadcast(alert("small 1 1 flood", town)) == "OK small 1 {reply}"
    }

    expect since.log_lines() == [
      `info: alert forwarded id="big" revision=1 why="active, and not superseded"`,
      `info: alert dropped id="small" revision=1 why="superseded by big 1"`,
      `info: alert dropped id="small" revision=1 why="duplicate"`,
    ]
  })
}

test "the log says which alert was dropped for a border that crosses itself" {
  with_server(() => {
    since = checkpoint()
    expect broadcast(alert("valley 2 1 flood", "0,0 5,5 5,0 0,5")) == "ERR polygon"
    expect since.log_lines() == [`warn: alert is malformed id="valley" revision=2 field="polygon"`]
  })
}

test "whatever is wrong with an alert, the log has as much of its name as can be read" {
  with_server(() => {
    var words = alert("valley 2 1 flood", town).words().map(word => copy word.bytes)
    bad = each(1..words.size)
    match each("cut short", "not ASCII", "not UTF-8") {
      "cut short" => words.truncate(min(bad, 8))  // Any more would still have three corners.
      "not ASCII" => words[bad].extend("é")
      else => words[bad].push(0xff)
    }

    since = checkpoint()
    udp_connect_to("radio", udp_port)
    reply = write_bytes("radio", concat(["ALERT ", words.join(" ")]), 5s).bytes().utf8_lossy()
    field = reply.trim_end().strip_prefix("ERR ") else panic("it's refused")
    name = if bad > 1 { `id="valley" revision=2` } else { `id="valley"` }
    expect since.log_lines() == ["warn: alert is malformed {name} field=\"{field}\""]
  })
}

test "an operator can ask why an alert was dropped, even after a restart" {
  with_server(() => {
    big_expires = from_now(10s)
    _ = broadcast(alert("big 1 2 flood", region, lasts: 10s))
    _ = broadcast(alert("small 1 1 flood", town, lasts: 20s))
    wait(30s)
    send_sigterm()
    start([])

    reply = ask("WHY small")
    expect reply.map(line => line.cut(' ').1 else "")
      == ["3", "1 superseded by big 1", "1 forwarded", "1 expired"]

    // A note has the time at which the server acted, and its timers count in milliseconds.
    expect reply[2].starts_with(big_expires.trim_suffix("Z"))
    expect ask("WHY unheard-of") == ["OK 0"]
  })
}

test "a line that isn't a request closes the connection" {
  with_server(() => {
    reply =
      write_bytes("stranger", "{each("HELLO", "WHY", "WHY {"a".repeat(2_000)}")}\nWHY a\n", 1s)
    expect reply.bytes() == "ERR request\n"
    expect reply.is_closed()
  })
}

test "an operator can ask what's active, everywhere or at one point" {
  with_server(() => {
    times = "2027-01-01T00:00:00.000Z 2028-01-01T00:00:00.000Z"
    _ = broadcast("small 1 1 flood {times} {town}")
    _ = broadcast("shore 1 2 flood {times} {coast}")
    _ = broadcast("big 1 3 flood {times} {region}")
    _ = broadcast("later 1 9 flood 2027-12-01T00:00:00Z 2028-01-01T00:00:00Z {region}")

    expect ask("ACTIVE") == [
      "OK 3",
      "big 1 3 flood {times} forwarded",
      "shore 1 2 flood {times} forwarded",
      "small 1 1 flood {times} superseded by big 1",
    ]
    expect ask("ACTIVE 95,15")
      == ["OK 2", "big 1 3 flood {times} shown", "shore 1 2 flood {times} suppressed by big 1"]
    expect ask("ACTIVE 105,15") == ["OK 1", "shore 1 2 flood {times} shown"]
    expect ask("ACTIVE -1,15") == ["OK 0"]
  })
}

// ## The feed

test "displays get each alert once, and a weaker one resumes when the stronger expires" {
  with_server(() => {
    small = alert("small 1 1 flood", town)
    _ = broadcast(small)
    expect send("display", "{each("SUBSCRIBE", "SUBSCRIBE 15,15")}\n") == ["OK 1", "ALERT {small}"]

    big = alert("big 1 2 flood", region, lasts: 10s)
    for sender in ["radio", "tv"] { _ = broadcast(big, sender) }
    expect receive("display") == ["UPDATE 2", "CLEAR small 1", "ALERT {big}"]

    expect receive("display", 9s) == []
    expect receive("display") == ["UPDATE 2", "CLEAR big 1", "RESUME {small}"]
  })
}

test "an update replaces its alert in one step, and one that has expired cancels it" {
  with_server(() => {
    _ = broadcast(alert("a 1 1 flood", town))
    _ = send("display", "SUBSCRIBE\n")
    update = alert("a 2 1 flood", region)
    _ = broadcast(update)
    expect receive("display") == ["UPDATE 2", "CLEAR a 1", "ALERT {update}"]

    expect broadcast(alert("a 3 1 flood", region, lasts: 0s)) == "OK a 3 expired"
    expect broadcast(update) == "OK a 2 stale"
    expect receive("display") == ["UPDATE 1", "CLEAR a 2"]
  })
}

test "an alert waits for its issue time, even if that comes by the date being set" {
  with_server(() => {
    later = "a 1 1 flood {from_now(1h)} {from_now(2h)} {town}"
    expect broadcast(later) == "OK a 1 waiting"
    expect send("display", "SUBSCRIBE\n") == ["OK 0"]
    if each(true, false) { move_clock(1h) } else { wait(1h, jumps: 4) }
    expect receive("display", 3s) == ["UPDATE 1", "ALERT {later}"]
  })
}

test "if the clock is set back, an expired alert comes back, and a replaced one stays gone" {
  with_server(() => {
    (short, first) = (alert("short 1 1 fire", town, lasts: 10s), alert("a 1 1 flood", town))
    update = "a 2 1 flood {from_now(10s)} {from_now(1h)} {town}"
    for text in [short, first, update] { _ = broadcast(text) }
    wait(12s)
    expect send("display", "SUBSCRIBE\n") == ["OK 1", "ALERT {update}"]

    move_clock(-10s)
    expect receive("display", 3s) == ["UPDATE 1", "ALERT {short}"]
    expect broadcast(short) == "OK short 1 duplicate" and broadcast(first) == "OK a 1 stale"
    expect receive("display", 10s) == ["UPDATE 1", "CLEAR short 1"]
  })
}

test "if the clock is set back before an expiry could be saved, the alert resumes" {
  with_server(() => {
    short = alert("short 1 1 fire", town, lasts: 10s)
    _ = broadcast(short)
    _ = send("display", "SUBSCRIBE\n")
    set_disk_fault(:full)
    expect receive("display", 12s) == ["UPDATE 1", "CLEAR short 1"]

    move_clock(-8s)
    expect receive("display", 3s) == ["UPDATE 1", "RESUME {short}"]
  })
}

test "a display that sends anything more is closed, and a shutdown doesn't wait for one" {
  with_server(() => {
    for display in ["chatty", "quiet"] { expect send(display, "SUBSCRIBE\n") == ["OK 0"] }
    expect send("chatty", "ACTIVE\n") == ["ERR request"]

    since = checkpoint()
    send_sigterm()
    expect since.exit_codes() == [0] and checkpoint().at - since.at < 1000
  })
}

// ## A wrong clock

fn set_clock(to: Moment) { move_clock(to - Moment.from_ms(checkpoint().at)) }

// A time on the day that these tests take place, such as "12:00:10".
fn today(clock: Str) -> Moment { time.parse("2030-06-01T{clock}Z") else panic("it's a time") }

fn with_server_at_noon(scenario: fn()) {
  with_server(() => {
    set_clock(today("12:00:00"))
    scenario()
  })
}

fn timed(
  head: Str,
  issued: Moment = today("11:00:00"),
  expires: Moment = today("18:00:00"),
  area: Str = region,
) -> Text {
  "{head} {issued} {expires} {area}"
}

// The lines of ACTIVE, with just each alert's name and verdict.
fn active_verdicts(request: Str = "ACTIVE") -> List<Text> {
  ask(request)[1..].map(line => {
    words = line.words().list()
    "{words[0]} {words[1]} {words[6..].join(" ")}"
  })
}

// If there's a time, the clock is set to that while the server is down.
fn restart(stop: Stop, at: Moment? = none) {
  match stop {
    :kill => kill()
    :power_loss => power_loss()
    :sigterm => send_sigterm()
  }

  if at is some(moment) { set_clock(moment) }
  start([])
  close("operator")
}

test "an update that has taken over stays when the clock is set back, even after a restart" {
  with_server_at_noon(() => {
    (first, update) = (timed("a 1 5 flood"), timed("a 2 5 flood", issued: today("12:00:10")))
    expect broadcast(first) == "OK a 1 forwarded" and broadcast(update) == "OK a 2 waiting"
    expect send("gateway", "SUBSCRIBE\n") == ["OK 1", "ALERT {first}"]
    wait(12s)
    expect receive("gateway") == ["UPDATE 2", "CLEAR a 1", "ALERT {update}"]

    move_clock(-10s)
    expect receive("gateway", 2s) == []
    expect active_verdicts() == ["a 2 forwarded"]
    restart(each(Stop.all))
    expect active_verdicts() == ["a 2 forwarded"]
    expect broadcast(first) == "OK a 1 stale"
  })
}

test "a cancellation stays when the clock is set back" {
  with_server_at_noon(() => {
    _ = broadcast(timed("a 1 5 flood"))
    _ = send("gateway", "SUBSCRIBE\n")
    wait(10s)
    expect broadcast(timed("a 2 5 flood", today("12:00:10"), today("12:00:10"))) == "OK a 2 expired"
    expect receive("gateway") == ["UPDATE 1", "CLEAR a 1"]

    set_clock(today("12:00:02"))
    for _ in 0..6 {
      expect receive("gateway", 2s) == [] and active_verdicts() == []
    }
  })
}

test "an update that made a lower revision stale stays when the clock is set back" {
  with_server_at_noon(() => {
    expect broadcast(timed("a 2 5 flood", issued: today("12:00:00"))) == "OK a 2 forwarded"
    expect broadcast(timed("a 1 5 flood")) == "OK a 1 stale"
    move_clock(-10s)
    expect broadcast(timed("a 1 5 flood")) == "OK a 1 stale"
    expect active_verdicts() == ["a 2 forwarded"]
  })
}

test "an alert that replaced nothing waits again when the clock is put back" {
  with_server_at_noon(() => {
    later = timed("w 1 5 flood", issued: today("14:00:00"))
    expect broadcast(later) == "OK w 1 waiting"
    expect send("gateway", "SUBSCRIBE\n") == ["OK 0"]
    set_clock(today("15:00:00"))
    expect receive("gateway", 2s) == ["UPDATE 1", "ALERT {later}"]

    set_clock(today("12:01:00"))
    expect receive("gateway", 2s) == ["UPDATE 1", "CLEAR w 1"]
    wait(today("13:59:57") - Moment.from_ms(checkpoint().at), jumps: 4)
    expect receive("gateway", 2s) == []
    expect receive("gateway", 2s) == ["UPDATE 1", "RESUME {later}"]
  })
}

// What WHY says of an ID, without the times.
fn story(id: Str) -> List<Text> {
  ask("WHY {id}")[1..].map(line => copy (line.cut(' ').1 else ""))
}

test "warnings that only seemed to expire are back once the clock is put right" {
  with_server_at_noon(() => {
    (flood, fire) = (timed("a 1 5 flood"), timed("b 1 5 fire"))
    expect broadcast(flood) == "OK a 1 forwarded"
    displays = ["SUBSCRIBE", "SUBSCRIBE 5,5"]
    for display in displays {
      expect send(display, "{display}\n") == ["OK 1", "ALERT {flood}"]
    }

    move_clock(24h)
    for display in displays { expect receive(display, 2s) == ["UPDATE 1", "CLEAR a 1"] }
    expect broadcast(fire) == "OK b 1 expired"

    since = checkpoint()
    set_clock(today("12:01:00"))
    for display in displays {
      expect receive(display, 2s) == ["UPDATE 2", "ALERT {fire}", "RESUME {flood}"]
    }

    expect story("a") == ["1 forwarded", "1 expired", "1 forwarded"]
    expect since.log_lines()
      .has(`info: alert forwarded id="a" revision=1 why="active, and not superseded"`)
    expect broadcast(flood) == "OK a 1 duplicate"
    for display in displays { expect receive(display, 2s) == [] }
  })
}

test "expired alerts come back if the clock is put right while the server is down" {
  with_server_at_noon(() => {
    expect broadcast(timed("a 1 5 flood")) == "OK a 1 forwarded"
    expect broadcast(timed("t 1 2 flood", area: "10,10 20,10 15,20")) == "OK t 1 superseded by a 1"
    move_clock(24h)
    wait(2s)
    expect story("a").last() == "1 expired" and story("t").last() == "1 expired"

    restart(each(Stop.all), at: today("12:05:00"))
    expect active_verdicts() == ["a 1 forwarded", "t 1 superseded by a 1"]
  })
}

test "an expired warning comes back even if the disk is failing when the clock is put right" {
  with_server_at_noon(() => {
    flood = timed("a 1 5 flood")
    _ = broadcast(flood)
    _ = send("gateway", "SUBSCRIBE\n")
    move_clock(24h)
    expect receive("gateway", 2s) == ["UPDATE 1", "CLEAR a 1"]
    expect story("a").last() == "1 expired"

    set_disk_fault(each(:full, :error, :slow(1m)))
    expect not broadcast(timed("b 1 5 fire", expires: today("11:30:00"))).starts_with("OK")
    set_clock(today("12:01:00"))
    expect receive("gateway", 2s) == ["UPDATE 1", "RESUME {flood}"]
    expect active_verdicts() == ["a 1 forwarded"]
  })
}

// A revision of one alert, which is issued that many minutes after noon. The last one cancels it.
data Edit { revision: Few, issued: Few }

fn Edit.text(self) -> Text {
  issued = today("12:00:00") + 1m * @issued
  timed("a {@revision} 5 flood", issued, if @revision == 3 { issued } else { today("18:00:00") })
}

// An edit may arrive, and then the clock is set to each of these minutes in turn.
data Meddling { arrival: Edit?, minutes: [Few; 2], is_disk_full: Bool, stop: Stop? }

test "however the clock is set, displays keep the highest revision that has ever taken over" (
  steps: [Meddling; 4],
) {
  set_time_limit(120s)
  with_server_at_noon(() => {
    _ = broadcast(timed("a 0 5 flood"))
    var gateway = Screen("SUBSCRIBE"), sent = List<Edit>(), highest = 0, now = 0
    for step in steps {
      if step.arrival is some(arrival) {
        expect broadcast(arrival.text()).starts_with("OK")
        if not sent.any(other => other.revision == arrival.revision) { sent.push(arrival) }
      }

      if step.is_disk_full { set_disk_fault(:full, optional: true) }
      for minute in step.minutes {
        for other in sent {
          if other.issued <= max(now, minute) { highest = max(highest, other.revision) }
        }

        now = minute
        set_clock(today("12:00:00") + 1m * now)
        wait(2s)
        names: List<Text> = if highest == 3 { [] } else { ["a {highest}"] }
        expect gateway.names() == names
        expect active_verdicts() == names.map(name => "{name} forwarded")
      }

      set_disk_fault(:ok)
      wait(5s)
      if step.stop is some(stop) {
        restart(stop)
        close(gateway.connection)
        gateway = Screen("SUBSCRIBE")
      }
    }
  })
}

// ## Races and failures

test "of several broadcasters that send the same alert at once, one has it forwarded" {
  with_server(() => {
    _ = send("display", "SUBSCRIBE\n")
    text = alert("a 1 1 flood", town)
    replies = simulate(only: [], () => tasks.map_index(3, i => broadcast(text, "radio-{i}")))
    expect replies.sorted() == ["OK a 1 duplicate", "OK a 1 duplicate", "OK a 1 forwarded"]
    expect receive("display") == ["UPDATE 1", "ALERT {text}"]
  })
}

test "of revisions that arrive at once, the highest stays" {
  with_server(() => {
    texts = [2, 3, 1].map(revision => alert("a {revision} 1 flood", town))
    simulate(only: [], () => {
      _ = tasks.map_index(3, i => broadcast(texts[i], "radio-{i}"))
    })

    expect send("display", "SUBSCRIBE\n") == ["OK 1", "ALERT {texts[1]}"]
  })
}

test "when the disk is full, new alerts are refused, but those held still expire and resume" {
  with_server(() => {
    small = alert("small 1 1 flood", town)
    _ = broadcast(small)
    _ = broadcast(alert("big 1 2 flood", region, lasts: 10s))
    _ = send("display", "SUBSCRIBE\n")

    set_disk_fault(:full)
    fire = alert("fire 1 1 fire", town)
    expect broadcast(fire) == "ERR down fire 1"
    expect receive("display", 10s) == ["UPDATE 2", "CLEAR big 1", "ALERT {small}"]

    set_disk_fault(:ok)
    expect broadcast(fire) == "OK fire 1 forwarded"
    expect receive("display", 2s) == ["UPDATE 1", "ALERT {fire}"]
  })
}

test "a restart brings back what a stronger alert hid, if that expired meanwhile" {
  with_server(() => {
    small = alert("small 1 1 flood", town)
    _ = broadcast(small)
    _ = broadcast(alert("big 1 2 flood", region, lasts: 10s))
    kill()
    wait(10s)
    start([])
    expect send("display", "SUBSCRIBE\n") == ["OK 1", "ALERT {small}"]
  })
}

test "whatever fails, an alert that was confirmed is kept, and isn't forwarded again" {
  with_server(() => {
    // One of the faults moves the date, so these are active for years on each side of it.
    rest = "1 flood 2020-01-01T00:00:00.000Z 2040-01-01T00:00:00.000Z {town}"
    (first, second) = ("a 1 {rest}", "a 2 {rest}")
    _ = broadcast(first)
    reply = simulate(() => broadcast(second))

    retry = broadcast(second, "tv")
    expect retry == "OK a 2 duplicate"
      or (retry == "OK a 2 forwarded" and not reply.starts_with("OK"))
    power_loss()
    start([])
    expect broadcast(first, "cable") == "OK a 1 stale"
    expect send("display", "SUBSCRIBE\n") == ["OK 1", "ALERT {second}"]
  })
}

test "alerts expire and resume on time while the disk hangs or fails" {
  with_server(() => {
    small = alert("small 1 1 flood", town)
    _ = broadcast(small)
    _ = broadcast(alert("big 1 2 flood", region, lasts: 10s))
    _ = send("display", "SUBSCRIBE\n")

    set_disk_fault(each(:error, :slow(1m)))
    expect not broadcast(alert("fire 1 1 fire", town)).starts_with("OK")
    expect receive("display", 10s) == ["UPDATE 2", "CLEAR big 1", "ALERT {small}"]
  })
}

test "an alert that was confirmed reaches the displays, even if the disk fails just after" {
  with_server(() => {
    _ = send("display", "SUBSCRIBE\n")
    texts = ["a 1 1 flood", "b 1 1 fire", "c 1 1 wind"].map(head => alert(head, town))
    set_disk_fault(:error_after(1))
    replies = simulate(only: [], () => tasks.map_index(3, i => broadcast(texts[i], "radio-{i}")))

    heard = receive("display", 10s)
    for i, reply in replies {
      if reply.starts_with("OK") { expect heard.has("ALERT {texts[i]}") }
    }
  })
}

test "an alert that's saved after ERR down is forwarded, and WHY has what the log missed" {
  with_server(() => {
    _ = send("display", "SUBSCRIBE\n")
    text = alert("a 1 1 flood", town)
    set_disk_fault(:error)
    expect broadcast(text) == "ERR down a 1"

    set_disk_fault(:ok)
    expect receive("display", 10s) == ["UPDATE 1", "ALERT {text}"]
    expect ask("WHY a").map(line => line.cut(' ').1 else "") == ["1", "1 forwarded"]
  })
}

type Calls = Int where 0 <= it <= 99

type Trouble =
  | full
  | failing_syncs
  | dying(good_calls: Calls)  // It's full, and then even opens and reads fail.

// Runs `meanwhile` on a disk that has that trouble.
fn with_trouble(trouble: Trouble, meanwhile: fn()) {
  set_disk_fault(if trouble is :failing_syncs { :error } else { :full }, optional: true)
  main_host().edit_disk(disk => {
    if trouble is :dying(good_calls) { disk.failing_calls = [good_calls] + List.filled(9_999, 0) }
  })

  meanwhile()
  main_host().edit_disk(disk => { disk.failing_calls = [] })
  set_disk_fault(:ok)
}

fn wait_until(clock: Str) { wait(today(clock) - Moment.from_ms(checkpoint().at)) }

// What a display hears next, which has to be at about that time.
fn hear_at(display: Str, clock: Str) -> List<Text> {
  lines = hear(display, 20s)
  expect today(clock) <= Moment.from_ms(checkpoint().at) < today(clock) + 200ms
  lines
}

test "whatever the disk's trouble, the feed keeps time, and all else works again afterward" (
  trouble: Trouble,
  is_busy: Bool,
) {
  with_server_at_noon(() => {
    small = timed("small 1 1 flood")
    _ = broadcast(timed("big 1 9 flood", expires: today("12:00:04")))
    expect broadcast(small) == "OK small 1 superseded by big 1"
    expect broadcast(timed("later 1 5 fire", issued: today("12:00:10"))) == "OK later 1 waiting"
    expect say("gateway", "SUBSCRIBE") == ["OK 1", "ALERT big 1"]

    with_trouble(trouble, () => {
      expect hear_at("gateway", "12:00:04") == ["UPDATE 2", "CLEAR big 1", "ALERT small 1"]
      if is_busy {
        expect not broadcast(timed("drill:a 1 5 frost", area: coast)).starts_with("OK")
      }

      expect hear_at("gateway", "12:00:10") == ["UPDATE 1", "ALERT later 1"]
      expect say("s1", "DISPLAY s1 5,5")[0] == "OK 2 1" and say("s1", "ACK 1") == []
      expect active_verdicts() == ["later 1 forwarded", "small 1 forwarded"]
    })

    expect hear("s1", 5s) == ["SAVED 1"]
    expect broadcast(timed("new 1 5 storm"), "tv") == "OK new 1 forwarded"
    expect hear("gateway") == ["UPDATE 1", "ALERT new 1"]
    expect broadcast(small, "tv") == "OK small 1 duplicate" and story("new") == ["1 forwarded"]

    restart(:power_loss)
    expect ask("DISPLAYS") == ["OK 1", "s1 5,5 offline 1"]
  })
}

// What WHY says of an ID, with the whole seconds since `start`.
fn dated_story(id: Str, start: Moment) -> List<Text> {
  ask("WHY {id}")[1..].map(line => {
    (at, rest) = line.cut(' ')
    "{((time.parse(at) else panic("it's a time")) - start).seconds()}: {rest else ""}"
  })
}

// What the log says of an ID, from each line's revision on.
fn logged(id: Str, since: scenarios.Checkpoint) -> List<Text> {
  since.log_lines()
    .filter(line => line.starts_with("info"))
    .filter_map(line => copy (try line.cut_text(" id=\"{id}\" ").1))
}

test "WHY and the log have a warning that came and went while the disk was in trouble" {
  with_server_at_noon(() => {
    since = checkpoint()
    _ = broadcast(timed("big 1 2 flood", expires: today("12:00:03")))
    _ = broadcast(timed("small 1 1 flood", expires: today("12:00:06")))
    expect say("gateway", "SUBSCRIBE") == ["OK 1", "ALERT big 1"]
    with_trouble(each(:full, :failing_syncs, :dying(53)), () => {
      expect hear_at("gateway", "12:00:03") == ["UPDATE 2", "CLEAR big 1", "ALERT small 1"]
      expect hear_at("gateway", "12:00:06") == ["UPDATE 1", "CLEAR small 1"]
      wait_until("12:00:07")
    })

    wait_until("12:00:12")
    expect logged("small", since) == [
      `revision=1 why="superseded by big 1"`,
      `revision=1 why="active, and not superseded"`,
      `revision=1 why="expired"`,
    ]
    for _ in 0..2 {
      expect dated_story("small", today("12:00:00"))
        == ["0: 1 superseded by big 1", "3: 1 forwarded", "6: 1 expired"]
      restart(:kill)
    }
  })
}

// Sends it with its times in seconds from `base`, and `tag` after its ID.
fn Sketch.send(self, base: Moment, tag: Str = "", sender: Str = "radio") -> Text {
  times = "{base + 1s * @starts()} {base + 1s * @ends()}"
  broadcast("{sketch_ids[@id]}{tag} {@head().cut(' ').1 else ""} {times} {@area()}", sender)
}

// For each ID, what WHY and the log say once the alerts have run their course.
fn records_of(
  sketches: [Sketch],
  tag: Str,
  trouble: Trouble?,
  good_seconds: Int,
) -> List<List<Text>> {
  since = checkpoint()
  base = Moment.from_ms(since.at) + 2s
  for sketch in sketches { _ = sketch.send(base, tag) }
  wait(base + 1s * good_seconds - 500ms - Moment.from_ms(checkpoint().at))
  if trouble is some(some_trouble) { with_trouble(some_trouble, () => wait(8s)) } else { wait(8s) }

  // This may be the first that the server does on the mended disk.
  _ = broadcast(alert("other{tag} 1 1 frost", town))
  wait(10s)
  sketch_ids.map(id => {
    lines = dated_story("{id}{tag}", base - 2s) + logged("{id}{tag}", since)
    lines.map(line => line.replace(tag, ""))
  })
}

test "whatever the disk's trouble, WHY and the log end up as they would have without it" (
  sketches: [Sketch; 6],
  trouble: Trouble,
  good_seconds: Few,
) {
  set_time_limit(120s)
  with_server_at_noon(() => {
    expect records_of(sketches, "-x", trouble, good_seconds)
      == records_of(sketches, "-y", none, good_seconds)
  })
}

// Some of the late ones are saved though they get ERR down, and the feed doesn't know of them.
test "WHY and the log have each alert that a gateway got, whatever arrives during the trouble" (
  sketches: [Sketch; 6],
  late: [Sketch; 2],
  trouble: Trouble,
) {
  set_time_limit(120s)
  with_server_at_noon(() => {
    (since, base) = (checkpoint(), today("12:00:12"))
    for sketch in sketches { _ = sketch.send(base) }
    expect say("gateway", "SUBSCRIBE") == ["OK 0"]
    var got = List<(Text, Moment)>()
    with_trouble(trouble, () => {
      for n, sketch in late { _ = sketch.send(base, sender: "tv-{n}") }
      while checkpoint().at < (base + 15s).ms() {
        for line in hear("gateway") {
          if line.cut(' ') is ("ALERT" | "RESUME", some(name)) {
            got.push((name, Moment.from_ms(checkpoint().at)))
          }
        }
      }
    })

    wait(5s)
    for (name, at) in got {
      (id, revision) = (name.cut(' ').0, name.cut(' ').1 else "")
      notes = dated_story(id, base)
      expect notes.has("{(at - base).seconds()}: {revision} forwarded")
      expect not (notes.last_where(note => note.words().get(1) == revision) else "").ends_with(
        "forwarded"
      )
      expect logged(id, since).has("revision={revision} why=\"active, and not superseded\"")
    }
  })
}

// An alert of a burst. Each ID has its own hazard, and its last revision cancels it.
data Arrival { id: Few, revision: Few, delay: Few }

fn Arrival.name(self) -> Text { "a{@id} {@revision}" }

fn Arrival.is_cancel(self) -> Bool { @revision == 3 }

fn Arrival.text(self) -> Text {
  alert("{@name()} 1 hazard-{@id}", town, lasts: if @is_cancel() { 0s } else { 1h })
}

// Whether a gateway shows this revision, or a higher one that was sent.
fn Arrival.has_reached(self, showing: [Text], sent: [Arrival]) -> Bool {
  shown = showing.filter(name => name.starts_with("a{@id} "))
  sent.any(
    other => other.id == @id
      and other.revision >= @revision
      and if other.is_cancel() { shown.is_empty() } else { shown == [other.name()] }
  )
}

test "whenever the disk fails, the displays have whatever a broadcaster was told OK for" (
  burst: [Arrival; 5],
  good_syncs: Few,
) {
  with_server(() => {
    var gateway = Screen("SUBSCRIBE")
    texts = burst.map(arrival => arrival.text())
    set_disk_fault(:error_after(good_syncs), optional: true)
    replies = simulate(only: [], () => tasks.map_index(burst.size, i => {
      _ = tasks.sleep(1ms * burst[i].delay)
      broadcast(texts[i], "radio-{i}")
    }))

    showing = gateway.names()
    for i, reply in replies {
      if reply.starts_with("OK") { expect burst[i].has_reached(showing, burst) }
    }

    set_disk_fault(:ok)
    wait(10s)
    for i, text in texts {
      expect broadcast(text, "tv").starts_with("OK {burst[i].name()} ")
      expect burst[i].has_reached(gateway.names(), burst)
    }
  })
}

// ## The whole server against the plain model
// The proofs stop at the engine's commands and at each display's update. This covers what joins
// those up: the clock, the log and its snapshots, the board, and the text on the wire.

// A display, which holds the server to what ALERT, RESUME and CLEAR mean.
type Screen { connection: Text, showing: Set<Text> = Set(), has_had: Set<Text> = Set() }

fn Screen.new(request: Str) -> Screen {
  var screen = Screen { connection: request }
  screen.apply(send(request, "{request}\n"))
  screen
}

fn Screen.apply(edit self, lines: [Text]) {
  for line in lines {
    words = line.words().list()
    name = words[1..].first_items(2).join(" ")
    match words[0] {
      "ALERT" => expect @has_had.add(name) and @showing.add(name)
      "RESUME" => expect @has_had.has(name) and @showing.add(name)
      "CLEAR" => expect @showing.swap_remove(name)
      else => expect words[0] is "OK" | "UPDATE"
    }
  }
}

fn Screen.names(edit self) -> List<Text> {
  @apply(receive(@connection, 200ms))
  @showing.keys().sorted()
}

fn names_of(sketches: [Sketch]) -> List<Text> { sketches.map(sketch => sketch.name()).sorted() }

fn replies_to(sketch: Sketch, seen: [Sketch], now: Int) -> List<Text> {
  others = seen.filter(other => other.id == sketch.id)
  if others.any(other => other.revision > sketch.revision and other.starts() <= now) {
    return ["stale"]
  }

  if others.any(other => other.revision == sketch.revision) { return ["duplicate"] }
  if now < sketch.starts() { return ["waiting"] }
  if now >= sketch.ends() {
    ["expired"]
  } else {
    verdicts_on(sketch, active_in(seen + [sketch], now))
  }
}

fn shown_at(x: Int, active: [Sketch]) -> List<Sketch> {
  here = active.filter(sketch => sketch.left <= x <= sketch.right())
  [true, false].filter_map(
    is_fire => here
      .filter(sketch => sketch.is_fire == is_fire)
      .min_by(sketch => (sketch.is_drill(), -sketch.priority, sketch.issued, sketch.id))
  )
}

// A gateway is fed as if no drill had been sent.
fn shown_everywhere(active: [Sketch]) -> List<Sketch> {
  real = active.filter(sketch => not sketch.is_drill())
  real.filter(a => not real.any(b => hides(b, a)))
}

type Stop = kill | power_loss | sigterm

// The model counts in minutes. Each of these takes one, and is over within its first seconds.
data Minute { arrivals: [Sketch; 2], stop: Stop? }

test "the server agrees with a model that forgets nothing, across restarts" (minutes: [Minute; 8]) {
  set_time_limit(120s)
  with_server(() => {
    base = Moment.from_ms(checkpoint().at)
    var seen = List<Sketch>(), gateway = Screen("SUBSCRIBE"), sign = Screen("SUBSCRIBE 3,0")
    check_outputs(edit gateway, edit sign, [])
    for now, minute in minutes {
      if minute.stop is some(stop) {
        restart(stop)
        for connection in [gateway.connection, sign.connection] { close(connection) }
        (gateway, sign) = (Screen("SUBSCRIBE"), Screen("SUBSCRIBE 3,0"))
      }

      for sketch in minute.arrivals {
        times = "{base + 1m * sketch.starts()} {base + 1m * sketch.ends()}"
        reply = broadcast("{sketch.head()} {times} {sketch.area()}")
        expect replies_to(sketch, seen, now).any(verdict => reply == "OK {sketch.name()} {verdict}")
        if not seen.any(other => other.name() == sketch.name()) { seen.push(sketch) }
      }

      check_outputs(edit gateway, edit sign, active_in(seen, now))
      wait(base + 1m * (now + 1) - Moment.from_ms(checkpoint().at) + 10ms)
      check_outputs(edit gateway, edit sign, active_in(seen, now + 1))
    }
  })
}

// The clock is set to that minute, while the server is stopped if there's a `stop`.
data Jump { to: Reading, stop: Stop?, arrivals: [Sketch; 2] }

test "the server agrees with a model however its clock is set, across restarts" (jumps: [Jump; 8]) {
  set_time_limit(120s)
  with_server_at_noon(() => {
    base = today("12:00:00")
    var model = Model(room: 2_000, waiting_room: 1_000)
    var gateway = Screen("SUBSCRIBE"), sign = Screen("SUBSCRIBE 3,0")
    check_outputs(edit gateway, edit sign, [])
    for jump in jumps {
      model.set_clock(jump.to)
      if jump.stop is some(stop) {
        restart(stop, at: base + 1m * jump.to)
        for connection in [gateway.connection, sign.connection] { close(connection) }
        (gateway, sign) = (Screen("SUBSCRIBE"), Screen("SUBSCRIBE 3,0"))
      } else {
        set_clock(base + 1m * jump.to)
        wait(1s)
      }

      check_outputs(edit gateway, edit sign, model.active())
      for sketch in jump.arrivals {
        times = "{base + 1m * sketch.starts()} {base + 1m * sketch.ends()}"
        reply = broadcast("{sketch.head()} {times} {sketch.area()}")
        expect model.receive(sketch).any(verdict => reply == "OK {sketch.name()} {verdict}")
      }

      check_outputs(edit gateway, edit sign, model.active())
    }
  })
}

fn check_outputs(edit gateway: Screen, edit sign: Screen, active: [Sketch]) {
  expect gateway.names() == names_of(shown_everywhere(active))
  expect sign.names() == names_of(shown_at(3, active))

  listed = ask("ACTIVE")
  expect listed[0] == "OK {active.size}"
  for sketch in active {
    verdicts = verdicts_on(sketch, active)
    expect listed.any(
      line => line.starts_with(sketch.head()) and verdicts.any(verdict => line.ends_with(verdict))
    )

    // Its latest note, but for those on refused copies, is where it stands now.
    notes = ask("WHY {sketch_ids[sketch.id]}")
      .filter_map(line => line.cut(' ').1?.strip_prefix("{sketch.revision} "))
    expect notes.last_where(note => note != "duplicate") is some(note)
      and verdicts.any(verdict => verdict == note)
  }
}

// ## Named displays

// What a display hears, with ALERT and RESUME cut to three words.
fn say(display: Str, line: Str, timeout: Duration = 1s) -> List<Text> {
  brief(send(display, "{line}\n", timeout))
}

fn hear(display: Str, timeout: Duration = 1s) -> List<Text> { brief(receive(display, timeout)) }

fn brief(lines: [Text]) -> List<Text> {
  lines.map(line => line.words().list().first_items(3).join(" "))
}

// Whether that's the last line on the connection.
fn ends_with_error(connection: Str, text: Str, error: Str) -> Bool {
  reply = write_bytes(connection, text, 5s)
  reply.bytes() == "ERR {error}\n" and reply.is_closed()
}

// On a connection called s1, `s1` at 5,5 has acknowledged `a 1`.
fn with_acknowledged_alert(scenario: fn()) {
  with_server_at_noon(() => {
    expect broadcast(timed("a 1 5 flood")) == "OK a 1 forwarded"
    expect say("s1", "DISPLAY s1 5,5") == ["OK 1 1", "ALERT a 1"]
    expect ask("DISPLAYS") == ["OK 1", "s1 5,5 online 1"]
    expect ask("REACH a") == ["OK 1", "s1 1 unacked"]
    expect say("s1", "ACK 1") == ["SAVED 1"]
    scenario()
  })
}

test "after a restart, an alert only resumes for the name that acknowledged it" {
  with_acknowledged_alert(() => {
    restart(each(Stop.all))
    expect ask("DISPLAYS") == ["OK 1", "s1 5,5 offline 0"]
    expect ask("REACH a") == ["OK 1", "s1 1 acked"]
    flood = timed("a 1 5 flood")
    expect send("again", "DISPLAY s1 5,5\n") == ["OK 1 1", "RESUME {flood}"]
    expect send("s2", "DISPLAY s2 5,5\n") == ["OK 1 1", "ALERT {flood}"]
    expect send("unnamed", "SUBSCRIBE 5,5\n") == ["OK 1", "ALERT {flood}"]
  })
}

test "an ACK covers the batches up to its own, and each revision needs one" {
  with_server_at_noon(() => {
    expect say("g", "DISPLAY g") == ["OK 0 1"]
    _ = broadcast(timed("a 1 5 flood"))
    expect hear("g") == ["UPDATE 1 2", "ALERT a 1"]
    _ = broadcast(timed("b 1 5 fire"))
    expect hear("g") == ["UPDATE 1 3", "ALERT b 1"]
    expect say("g", "ACK 2") == ["SAVED 2"]

    close("g")
    expect say("g", "DISPLAY g") == ["OK 2 1", "ALERT b 1", "RESUME a 1"]
    _ = broadcast(timed("a 2 5 flood"))
    expect hear("g") == ["UPDATE 2 2", "CLEAR a 1", "ALERT a 2"]
    expect ask("DISPLAYS") == ["OK 1", "g gateway online 2"]
    expect say("g", "ACK 2") == ["SAVED 2"]
    expect ask("DISPLAYS") == ["OK 1", "g gateway online 0"]
    expect say("g", "ACK 1") == []
    expect ends_with_error("g", "ACK 99\n", "request")
  })
}

test "an acknowledged alert resumes after a stronger one, even across a restart" {
  with_acknowledged_alert(() => {
    _ = broadcast(timed("x 1 9 flood"))
    expect hear("s1") == ["UPDATE 2 2", "CLEAR a 1", "ALERT x 1"]
    expect say("far", "DISPLAY far 500,500") == ["OK 0 1"]
    expect ask("REACH a") == ["OK 0"] and ask("REACH x") == ["OK 1", "s1 1 unacked"]

    restart(:kill)
    close("s1")
    for name in ["s1", "s2"] {
      expect say(name, "DISPLAY {name} 5,5") == ["OK 1 1", "ALERT x 1"]
    }

    _ = broadcast(timed("x 2 9 flood", expires: today("11:00:00")))
    expect hear("s1") == ["UPDATE 2 2", "CLEAR x 1", "RESUME a 1"]
    expect hear("s2") == ["UPDATE 2 2", "CLEAR x 1", "ALERT a 1"]
  })
}

test "a new connection takes a name over, and one at another place starts afresh" {
  with_acknowledged_alert(() => {
    expect say("second", "DISPLAY s1 5,5") == ["OK 1 1", "RESUME a 1"]
    expect ends_with_error("s1", "", "replaced")
    expect say("third", each("DISPLAY s1 6,6", "DISPLAY s1")) == ["OK 1 1", "ALERT a 1"]
    if each(false, true) { restart(:power_loss) }
    expect say("fourth", "DISPLAY s1 5,5") == ["OK 1 1", "ALERT a 1"]
  })
}

test "an acknowledgment outlasts a clock that jumps ahead, and a restart" {
  with_acknowledged_alert(() => {
    close("s1")
    move_clock(24h)
    expect say("s1", "DISPLAY s1 5,5") == ["OK 0 1"]
    expect say("s1", "ACK 1") == ["SAVED 1"]
    restart(each(Stop.all))
    set_clock(today("12:01:00"))
    expect say("again", "DISPLAY s1 5,5") == ["OK 1 1", "RESUME a 1"]
  })
}

test "while the disk fails, a new name is fed on time, and SAVED waits" {
  with_server_at_noon(() => {
    _ = broadcast(timed("a 1 5 flood"))
    expect broadcast(timed("b 1 5 fire", issued: today("12:00:05"))) == "OK b 1 waiting"
    set_disk_fault(each(:full, :error))
    expect say("s1", "DISPLAY s1 5,5") == ["OK 1 1", "ALERT a 1"]
    expect hear("s1", 5s) == ["UPDATE 1 2", "ALERT b 1"]
    expect Moment.from_ms(checkpoint().at) < today("12:00:05.2")
    expect say("s1", "ACK 2", 3s) == []
    expect ask("DISPLAYS") == ["OK 1", "s1 5,5 online 2"]
    expect ask("REACH b") == ["OK 1", "s1 1 unacked"]

    set_disk_fault(:ok)
    expect hear("s1", 5s) == ["SAVED 2"]
    expect ask("DISPLAYS") == ["OK 1", "s1 5,5 online 0"]
    restart(:power_loss)
    expect say("again", "DISPLAY s1 5,5") == ["OK 2 1", "RESUME a 1", "RESUME b 1"]
  })
}

test "a named display that sends anything but an ACK of one of its batches is closed" {
  with_server(() => {
    expect say("g", "DISPLAY g") == ["OK 0 1"]
    line = each("ACK 0", "ACK 2", "ACK -1", "ACK", "ACK 1 1", "ACK {"9".repeat(20)}", "ACTIVE", "")
    expect ends_with_error("g", each("{line}\n", "ACK {"0".repeat(2_000)}"), "request")
  })
}

test "half of a line doesn't hold up a named display's feed, or a shutdown" {
  with_server(() => {
    expect say("g", "DISPLAY g") == ["OK 0 1"] and send("g", "AC") == []
    _ = broadcast(alert("a 1 1 flood", town))
    expect hear("g") == ["UPDATE 1 2", "ALERT a 1"]
    expect send("g", "K 2\r\nACK 1\nAC") == ["SAVED 2"]

    since = checkpoint()
    send_sigterm()
    expect since.exit_codes() == [0] and checkpoint().at - since.at < 1000
  })
}

// ## Heartbeats

// The states that the log has for s1.
fn states_logged(since: scenarios.Checkpoint) -> List<Text> {
  since.log_lines().filter_map(line => {
    copy (try line.cut_text(`display changed state name="s1" state=`).1).trim_chars("\"")
  })
}

test "a named display gets heartbeats, and is silent if it doesn't answer, however the clock is set" {
  with_server_at_noon(() => {
    since = checkpoint()
    expect say("s1", "DISPLAY s1 5,5") == ["OK 0 1"] and say("s1", "ACK 1") == ["SAVED 1"]
    expect say("unnamed", "SUBSCRIBE 5,5") == ["OK 0"]
    jump = each(0s, 24h, -24h)
    move_clock(jump)
    for number in 2..=5 {
      if number == 5 {
        wait(5s)
        expect ask("DISPLAYS") == ["OK 1", "s1 5,5 online 0"]
      }

      expect states_logged(since) == ["online"]
      expect hear("s1", 11s) == ["UPDATE 0 {number}"]
      expect 0 <= checkpoint().at - jump.ms() - since.at - 10_000 * (number - 1) < 200
    }

    move_clock(-jump)
    expect hear("unnamed", 5s) == []
    expect states_logged(since) == ["online", "silent"]
    _ = broadcast(timed("a 1 5 flood"))
    expect hear("s1") == ["UPDATE 1 6", "ALERT a 1"]
    expect ask("DISPLAYS") == ["OK 1", "s1 5,5 silent 1"]
    expect say("s1", "ACK 6") == ["SAVED 6"]
    expect ask("DISPLAYS") == ["OK 1", "s1 5,5 online 0"]
    expect hear("s1", 9s) == [] and hear("s1", 2s) == ["UPDATE 0 7"]

    close("s1")
    wait(1s)
    expect states_logged(since) == ["online", "silent", "online", "offline"]
  })
}

test "a display that answers its heartbeats isn't silent while the disk fails" {
  with_acknowledged_alert(() => {
    since = checkpoint()
    set_disk_fault(each(:full, :error, :slow(29s)))  // At 30s, server/wal blocks the core.
    expect not broadcast(timed("b 1 5 fire", area: coast)).starts_with("OK")
    expect say("moved", "DISPLAY s1 6,6") == ["OK 1 1", "ALERT a 1"]
    for number in 1..=4 {
      expect say("moved", "ACK {number}", 11s) == ["UPDATE 0 {number + 1}"]
    }

    expect states_logged(since) == []
  })
}

// ## Operators and named displays

test "names are listed in byte order, and a sign isn't reached by an alert that it doesn't show" {
  with_server_at_noon(() => {
    for text in [timed("a 3 5 flood"), timed("shore 1 9 flood", area: coast)] {
      _ = broadcast(text)
    }

    for request in ["b 95,15", "a9 -1,0", "a10 5,5", "Z"] { _ = say(request, "DISPLAY {request}") }
    expect ask("DISPLAYS")[1..]
      == ["Z gateway online 2", "a10 5,5 online 1", "a9 -1,0 online 0", "b 95,15 online 1"]
    expect ask("REACH a") == ["OK 2", "Z 3 unacked", "a10 3 unacked"]
    expect ask("REACH unheard-of") == ["OK 0"]
  })
}

test "1,000 names are kept, and forgetting an offline one makes room" {
  set_time_limit(120s)
  with_server(() => {
    for n in 0..1_000 {
      expect say("d{n}", "DISPLAY d{n}") == ["OK 0 1"]
      if n > 0 { close("d{n}") }
    }

    expect ends_with_error("refused", "DISPLAY extra\n", "full")
    expect say("d2", "DISPLAY d2") == ["OK 0 1"] and say("unnamed", "SUBSCRIBE") == ["OK 0"]
    expect ends_with_error("hasty", "FORGET d0\nDISPLAYS\n", "online")
    expect ask("FORGET d1") == ["OK 0"] and ask("FORGET nobody") == ["OK 0"]
    expect say("extra", "DISPLAY extra") == ["OK 0 1"]

    restart(:power_loss)
    names = ask("DISPLAYS")[1..].map(line => copy line.cut(' ').0)
    expect names.size == 1_000 and names.has("d0") and names.has("extra") and not names.has("d1")
  })
}

test "FORGET only gets OK once it's saved, even when it's sent again" {
  with_acknowledged_alert(() => {
    close("s1")
    set_disk_fault(each(:full, :error, :slow(10s)))
    for operator in ["first", "second"] { expect ends_with_error(operator, "FORGET s1\n", "down") }

    set_disk_fault(:ok)
    wait(5s)
    expect ask("FORGET s1") == ["OK 0"]
    restart(:power_loss)
    expect say("s1", "DISPLAY s1 5,5") == ["OK 1 1", "ALERT a 1"]
  })
}

test "a display that has stopped reading falls silent, and can be replaced" {
  with_server(() => {
    expect say("stuck", "DISPLAY g") == ["OK 0 1"]
    border = List.filled_by(256, i => "{1_000_000 + i},{1_000_000 + i * i}").join(" ")
    for n in 0..40 { _ = broadcast(alert("a{n} 1 1 flood", border)) }
    wait(30s)
    expect ask("DISPLAYS") == ["OK 1", "g gateway silent 40"]
    expect say("fresh", "DISPLAY g")[0] == "OK 40 1"
    expect ask("DISPLAYS") == ["OK 1", "g gateway online 40"]

    rest = write_bytes_until("stuck", "ACK 2\n", 5s, reply => reply.is_closed())
    expect rest.bytes().ends_with("\nERR replaced\n")
    expect ask("DISPLAYS") == ["OK 1", "g gateway online 40"]
  })
}

// ## Named displays, with races and failures

test "of several connections that take a name at once, one is left, and its place is saved" {
  with_server(() => {
    expect ask("DISPLAYS") == ["OK 0"]
    heard = simulate(only: [], () => tasks.map_index(3, i => say("c{i}", "DISPLAY s1 {i},0")))
    left = [0, 1, 2].filter(i => not (heard[i] + hear("c{i}")).has("ERR replaced"))
    expect left.size == 1
    restart(:power_loss)
    expect ask("DISPLAYS") == ["OK 1", "s1 {left[0]},0 offline 0"]
  })
}

test "whatever fails while several displays acknowledge, SAVED is never taken back" {
  with_server(() => {
    _ = broadcast("a 1 1 flood 2020-01-01T00:00:00Z 2040-01-01T00:00:00Z {town}")
    for i in 0..3 {
      expect say("g{i}", "DISPLAY g{i}") == ["OK 1 1", "ALERT a 1"]
    }

    heard = simulate(() => tasks.map_index(2, i => say("g{i}", "ACK 1")))

    power_loss()
    start([])
    for i, lines in heard {
      again = say("again-{i}", "DISPLAY g{i}")
      expect again == ["OK 1 1", "RESUME a 1"]
        or (again == ["OK 1 1", "ALERT a 1"] and not lines.has("SAVED 1"))
    }

    expect say("again-2", "DISPLAY g2") == ["OK 1 1", "ALERT a 1"]
  })
}

test "a name that moves away and back while the disk fails has nothing acknowledged" {
  with_acknowledged_alert(() => {
    set_disk_fault(each(:full, :error))
    expect say("away", "DISPLAY s1 6,6") == ["OK 1 1", "ALERT a 1"] and say("away", "ACK 1") == []
    expect say("back", "DISPLAY s1 5,5") == ["OK 1 1", "ALERT a 1"]

    set_disk_fault(:ok)
    wait(5s)
    expect ask("DISPLAYS") == ["OK 1", "s1 5,5 online 1"]
    restart(:power_loss)
    expect ask("DISPLAYS") == ["OK 1", "s1 5,5 offline 1"]
  })
}

// A plain model of the name `n`, which holds the server to what each line of a batch means.
type Named {
  x: Int? = none,  // Where it is, unless it's a gateway.
  is_known: Bool = false,
  is_connected: Bool = false,
  acked: Set<Text> = Set(),
  showing: Set<Text> = Set(),
  batches: List<List<Text>> = [],  // The alerts in each that this connection has had.
  covered: Int = 0,
}

fn Named.place(self) -> Text {
  if @x is some(x) { "{x},0" } else { "gateway" }
}

fn Named.disconnect(edit self) {
  if @is_connected { close("named") }
  self = Named { x: @x, is_known: @is_known, acked: @acked }
}

fn Named.connect(edit self, x: Int?) {
  @disconnect()
  self = Named {
    x,
    is_known: true,
    is_connected: true,
    acked: if x == @x { @acked } else { Set() },
  }

  expect @apply(say("named", if x is none { "DISPLAY n" } else { "DISPLAY n {@place()}" })) == []
}

// Returns the SAVED lines.
fn Named.apply(edit self, lines: [Text]) -> List<Text> {
  for line in lines {
    (word, rest) = (line.cut(' ').0, line.cut(' ').1 else "")
    match word {
      "OK" | "UPDATE" => {
        expect (word == "OK") == @batches.is_empty() and rest.ends_with(" {@batches.size + 1}")
        @batches.push([])
      }
      "ALERT" | "RESUME" => {
        expect (word == "RESUME") == (@acked.has(rest) or @batches.any(batch => batch.has(rest)))
        expect @showing.add(rest)
        @batches[@batches.size - 1].push(rest)
      }
      "CLEAR" => expect @showing.swap_remove(rest)
      else => expect word == "SAVED"
    }
  }

  lines.filter(line => line.starts_with("SAVED"))
}

fn Named.acknowledge(edit self, number: Int) {
  expected: List<Text> = if number > @covered { ["SAVED {number}"] } else { [] }
  expect @apply(say("named", "ACK {number}")) == expected
  for batch in @batches[..number] { @acked.extend(batch) }
  @covered = max(@covered, number)
}

fn Named.check(edit self, active: [Sketch]) {
  if not @is_known {
    expect ask("DISPLAYS") == ["OK 0"]
    return
  }

  wanted = if @x is some(x) { shown_at(x, active) } else { shown_everywhere(active) }

  if @is_connected {
    expect @apply(hear("named", 200ms)) == [] and @showing.keys().sorted() == names_of(wanted)
  }

  state = if @is_connected { "online" } else { "offline" }
  count = wanted.count(sketch => not @acked.has(sketch.name()))
  expect ask("DISPLAYS") == ["OK 1", "n {@place()} {state} {count}"]
  for id, text in sketch_ids {
    expect ask("REACH {text}")[1..] == wanted
      .filter(sketch => sketch.id == id)
      .map(
        sketch => "n {sketch.revision} {if @acked.has(sketch.name()) { "acked" } else { "unacked" }}"
      )
  }
}

type Deed = reconnect | move(x: Few?) | ack(behind: Bool) | forget | restart(Stop)

// These are too quick for the display to fall silent.
data Turn { clock: Reading?, arrival: Sketch, is_acked: Bool, deed: Deed }

test "a named display agrees with a model however the clock is set, across restarts" (
  turns: [Turn; 8],
) {
  set_time_limit(120s)
  with_server_at_noon(() => {
    base = today("12:00:00")
    var model = Model(room: 2_000, waiting_room: 1_000), named = Named {}
    named.connect(none)
    for turn in turns {
      if turn.clock is some(minute) {
        model.set_clock(minute)
        set_clock(base + 1m * minute)
        wait(1s)
      }

      sketch = turn.arrival
      times = "{base + 1m * sketch.starts()} {base + 1m * sketch.ends()}"
      _ = (model.receive(sketch), broadcast("{sketch.head()} {times} {sketch.area()}"))
      named.check(model.active())
      if turn.is_acked and named.is_connected { named.acknowledge(named.batches.size) }

      match turn.deed {
        :reconnect => named.connect(named.x)
        :move(x) => named.connect(x.map(few => Int(few)))
        :ack(behind) => if named.is_connected {
          named.acknowledge(
            if behind { named.batches.size.ceil_div(2) } else { named.batches.size }
          )
        }
        :forget => {
          named.disconnect()
          expect ask("FORGET n") == ["OK 0"]
          named = Named {}
        }
        :restart(stop) => {
          named.disconnect()
          restart(stop)
        }
      }

      named.check(model.active())
    }
  })
}

// ## Drills

test "a drill reaches the signs and not the gateways, and is otherwise like any alert" {
  with_server_at_noon(() => {
    expect say("gateway", "SUBSCRIBE") == ["OK 0"] and say("sign", "SUBSCRIBE 5,5") == ["OK 0"]
    drill = timed("drill:may 1 5 flood")
    expect broadcast(drill) == "OK drill:may 1 forwarded"
    expect hear("sign") == ["UPDATE 1", "ALERT drill:may 1"] and hear("gateway") == []

    _ = broadcast(timed("b 1 5 fire"))
    for display in ["gateway", "sign"] { expect hear(display) == ["UPDATE 1", "ALERT b 1"] }
    expect active_verdicts() == ["b 1 forwarded", "drill:may 1 forwarded"]
    expect broadcast(drill) == "OK drill:may 1 duplicate"
    expect story("drill:may") == ["1 forwarded", "1 duplicate"]
  })
}

test "a named sign acknowledges a drill, and a named gateway has no part in it" {
  with_server_at_noon(() => {
    expect say("g", "DISPLAY g") == ["OK 0 1"] and say("s1", "DISPLAY s1 5,5") == ["OK 0 1"]
    _ = broadcast(timed("drill:may 1 5 flood"))
    expect hear("s1") == ["UPDATE 1 2", "ALERT drill:may 1"] and hear("g") == []
    expect ask("DISPLAYS") == ["OK 2", "g gateway online 0", "s1 5,5 online 1"]
    expect ask("REACH drill:may") == ["OK 1", "s1 1 unacked"]
    expect say("s1", "ACK 2") == ["SAVED 2"]
    expect ask("REACH drill:may") == ["OK 1", "s1 1 acked"]

    restart(each(Stop.all))
    expect say("g again", "DISPLAY g") == ["OK 0 1"]
    expect say("s1 again", "DISPLAY s1 5,5") == ["OK 1 1", "RESUME drill:may 1"]
  })
}

test "a drill's prefix may be in any case, and case still tells one ID from another" {
  with_server_at_noon(() => {
    for n, id in ["drill:a", "DRILL:a", "Drill:b", "drill:", "drill", "drills:c", "x-drill:d"] {
      expect broadcast(timed("{id} 1 5 hazard-{n}")) == "OK {id} 1 forwarded"
    }

    expect say("sign", "SUBSCRIBE 5,5")[0] == "OK 7"
    expect say("gateway", "SUBSCRIBE")
      == ["OK 3", "ALERT drill 1", "ALERT drills:c 1", "ALERT x-drill:d 1"]
  })
}

test "drills supersede and cancel each other without a word to a gateway" {
  with_server_at_noon(() => {
    expect say("gateway", "SUBSCRIBE") == ["OK 0"] and say("sign", "SUBSCRIBE 15,15") == ["OK 0"]
    expect broadcast(timed("drill:county 1 5 flood")) == "OK drill:county 1 forwarded"
    expect hear("sign") == ["UPDATE 1", "ALERT drill:county 1"]
    expect broadcast(timed("drill:town 1 2 flood", area: town))
      == "OK drill:town 1 superseded by drill:county 1"

    _ = broadcast(alert("drill:county 2 5 flood", region, lasts: 0s))
    expect hear("sign") == ["UPDATE 2", "CLEAR drill:county 1", "ALERT drill:town 1"]
    expect hear("gateway") == []
  })
}

test "a drill doesn't put off a gateway's heartbeat" {
  with_server_at_noon(() => {
    since = checkpoint()
    expect say("g", "DISPLAY g") == ["OK 0 1"]
    wait(4s)
    expect broadcast(alert("drill:may 1 5 flood", region, lasts: 3s)) == "OK drill:may 1 forwarded"
    expect hear("g", 11s) == ["UPDATE 0 2"]
    expect 10_000 <= checkpoint().at - since.at < 10_200
  })
}

test "a gateway has a real warning all through a stronger drill, whichever came first" {
  with_server_at_noon(() => {
    expect say("gateway", each("SUBSCRIBE", "DISPLAY g")).size == 1
    (real, drill) = (timed("a 1 2 flood", area: town), alert("drill:may 1 9 flood", region, 5s))
    for text in if each(true, false) { [real, drill] } else { [drill, real] } {
      expect broadcast(text).ends_with(" 1 forwarded")
    }

    expect hear("gateway")[1..] == ["ALERT a 1"]
    expect active_verdicts() == ["drill:may 1 forwarded", "a 1 forwarded"]
    expect say("late", "SUBSCRIBE") == ["OK 1", "ALERT a 1"]

    expect say("sign", "SUBSCRIBE 15,15") == ["OK 1", "ALERT a 1"] and hear("sign", 6s) == []
    expect hear("gateway") == [] and story("a") == ["1 forwarded"]
  })
}

test "a real alert takes the place of a stronger drill on a siren, until it's cancelled" {
  with_server_at_noon(() => {
    expect say("s1", "DISPLAY s1 15,15") == ["OK 0 1"]
    expect broadcast(timed("drill:may 1 9 flood")) == "OK drill:may 1 forwarded"
    expect hear("s1") == ["UPDATE 1 2", "ALERT drill:may 1"]
    expect broadcast(timed("river 1 2 flood")) == "OK river 1 forwarded"
    expect hear("s1") == ["UPDATE 2 3", "CLEAR drill:may 1", "ALERT river 1"]

    expect active_verdicts("ACTIVE 15,15") == ["drill:may 1 suppressed by river 1", "river 1 shown"]
    expect active_verdicts() == ["drill:may 1 forwarded", "river 1 forwarded"]
    expect ask("REACH river") == ["OK 1", "s1 1 unacked"] and ask("REACH drill:may") == ["OK 0"]
    expect ask("DISPLAYS") == ["OK 1", "s1 15,15 online 1"]

    _ = broadcast(alert("river 2 2 flood", region, lasts: 0s))
    expect hear("s1") == ["UPDATE 2 4", "CLEAR river 1", "RESUME drill:may 1"]
  })
}

test "a drill only reaches the signs that have no real alert for its hazard" {
  with_server_at_noon(() => {
    expect broadcast(timed("town 1 0 flood", area: town)) == "OK town 1 forwarded"
    expect say("inside", "SUBSCRIBE 15,15") == ["OK 1", "ALERT town 1"]
    expect say("outside", "SUBSCRIBE 50,50") == ["OK 0"]
    expect broadcast(timed("drill:may 1 99 flood")) == "OK drill:may 1 forwarded"
    expect hear("outside") == ["UPDATE 1", "ALERT drill:may 1"] and hear("inside") == []

    expect broadcast(timed("drill:smoke 1 5 fire")) == "OK drill:smoke 1 forwarded"
    for sign in ["inside", "outside"] { expect hear(sign) == ["UPDATE 1", "ALERT drill:smoke 1"] }
  })
}
