// The whole server against plain models. The proofs stop at the engine's commands and at each
// display's update. This covers what joins those up: the clock, the log and its snapshots, the
// board, and the text on the wire.
import server/scenarios { close, wait }
import ../samples { active_in, hides, sketch_ids, verdicts_on, Few, Model, Reading, Sketch }
import ./harness {
  answer_to, ask, broadcast, hear, noon, restart, say, set_clock, wait_until, with_server, Screen,
  Stop,
}

with scenarios

// ## What should be shown

fn names_of(sketches: [Sketch]) -> List<Text> { sketches.map(sketch => sketch.name()).sorted() }

fn shown_at(x: Int, active: [Sketch]) -> List<Sketch> {
  here = active.filter(sketch => sketch.left <= x <= sketch.right())
  [true, false].filter_map(
    is_fire => here
      .filter(sketch => sketch.is_fire == is_fire)
      .min_by(sketch => (sketch.is_drill(), -sketch.priority, sketch.issued, sketch.id))
  )
}

// A gateway is fed as if no drill had been sent.
fn shown_everywhere(active: [Sketch]) -> List<Sketch> {
  real = active.filter(sketch => not sketch.is_drill())
  real.filter(a => not real.any(b => hides(b, a)))
}

fn check_outputs(edit gateway: Screen, edit sign: Screen, active: [Sketch]) {
  expect gateway.names() == names_of(shown_everywhere(active))
  expect sign.names() == names_of(shown_at(3, active))

  listed = ask("ACTIVE")
  expect listed[0] == "OK {active.size}"
  for sketch in active {
    verdicts = verdicts_on(sketch, active)
    expect listed.any(
      line => line.starts_with(sketch.head()) and verdicts.any(verdict => line.ends_with(verdict))
    )

    // Its latest note, but for those on refused copies, is where it stands now.
    notes = ask("WHY {sketch_ids[sketch.id]}")
      .filter_map(line => line.cut(' ').1?.strip_prefix("{sketch.revision} "))
    expect notes.last_where(note => note != "duplicate") is some(note)
      and verdicts.any(verdict => verdict == note)
  }
}

// ## Alerts

fn replies_to(sketch: Sketch, seen: [Sketch], reading: Int) -> List<Text> {
  others = seen.filter(other => other.id == sketch.id)
  if others.any(other => other.revision > sketch.revision and other.starts() <= reading) {
    return ["stale"]
  }

  if others.any(other => other.revision == sketch.revision) { return ["duplicate"] }
  if reading < sketch.starts() { return ["waiting"] }
  if reading >= sketch.ends() {
    ["expired"]
  } else {
    verdicts_on(sketch, active_in(seen + [sketch], reading))
  }
}

// The model counts in minutes. Each of these takes one, and is over within its first seconds.
data Minute { arrivals: [Sketch; 2], stop: Stop? }

test "the server agrees with a model that forgets nothing, across restarts" (minutes: [Minute; 8]) {
  set_time_limit(120s)
  with_server(() => {
    var seen = List<Sketch>(), gateway = Screen("SUBSCRIBE"), sign = Screen("SUBSCRIBE 3,0")
    check_outputs(edit gateway, edit sign, [])
    for reading, minute in minutes {
      if minute.stop is some(stop) {
        restart(stop)
        gateway.reconnect()
        sign.reconnect()
      }

      for sketch in minute.arrivals {
        reply = broadcast(sketch.text(noon, 1m))
        expect replies_to(sketch, seen, reading)
          .any(verdict => reply == "OK {sketch.name()} {verdict}")
        if not seen.any(other => other.name() == sketch.name()) { seen.push(sketch) }
      }

      check_outputs(edit gateway, edit sign, active_in(seen, reading))
      wait_until(noon + 1m * (reading + 1) + 10ms)
      check_outputs(edit gateway, edit sign, active_in(seen, reading + 1))
    }
  })
}

// The clock is set to that minute, while the server is stopped if there's a `stop`.
data Jump { to: Reading, stop: Stop?, arrivals: [Sketch; 2] }

test "the server agrees with a model however its clock is set, across restarts" (jumps: [Jump; 8]) {
  set_time_limit(120s)
  with_server(() => {
    var model = Model(room: 2_000, waiting_room: 1_000)
    var gateway = Screen("SUBSCRIBE"), sign = Screen("SUBSCRIBE 3,0")
    check_outputs(edit gateway, edit sign, [])
    for jump in jumps {
      model.set_clock(jump.to)
      if jump.stop is some(stop) {
        restart(stop, at: noon + 1m * jump.to)
        gateway.reconnect()
        sign.reconnect()
      } else {
        set_clock(noon + 1m * jump.to)
        wait(1s)
      }

      check_outputs(edit gateway, edit sign, model.active())
      for sketch in jump.arrivals {
        reply = broadcast(sketch.text(noon, 1m))
        expect model.receive(sketch).any(verdict => reply == "OK {sketch.name()} {verdict}")
      }

      check_outputs(edit gateway, edit sign, model.active())
    }
  })
}

// ## A named display

// A plain model of the name `n`, which holds the server to what each line of a batch means.
type Named {
  x: Int? = none,  // Where it is, unless it's a gateway.
  is_known: Bool = false,
  is_connected: Bool = false,
  acked: Set<Text> = Set(),
  showing: Set<Text> = Set(),
  batches: List<List<Text>> = [],  // The alerts in each that this connection has had.
  covered: Int = 0,
}

fn Named.place(self) -> Text {
  if @x is some(x) { "{x},0" } else { "gateway" }
}

fn Named.disconnect(edit self) {
  if @is_connected { close("named") }
  self = Named { x: @x, is_known: @is_known, acked: @acked }
}

fn Named.connect(edit self, x: Int?) {
  @disconnect()
  self = Named {
    x,
    is_known: true,
    is_connected: true,
    acked: if x == @x { @acked } else { Set() },
  }

  expect @apply(say("named", if x is none { "DISPLAY n" } else { "DISPLAY n {@place()}" })) == []
}

// Returns the SAVED lines.
fn Named.apply(edit self, lines: [Text]) -> List<Text> {
  for line in lines {
    (word, rest) = (line.cut(' ').0, line.cut(' ').1 else "")
    match word {
      "OK" | "UPDATE" => {
        expect (word == "OK") == @batches.is_empty() and rest.ends_with(" {@batches.size + 1}")
        @batches.push([])
      }
      "ALERT" | "RESUME" => {
        expect (word == "RESUME") == (@acked.has(rest) or @batches.any(batch => batch.has(rest)))
        expect @showing.add(rest)
        @batches[@batches.size - 1].push(rest)
      }
      "CLEAR" => expect @showing.swap_remove(rest)
      else => expect word == "SAVED"
    }
  }

  lines.filter(line => line.starts_with("SAVED"))
}

fn Named.acknowledge(edit self, number: Int) {
  expected: List<Text> = if number > @covered { ["SAVED {number}"] } else { [] }
  expect @apply(say("named", "ACK {number}")) == expected
  for batch in @batches[..number] { @acked.extend(batch) }
  @covered = max(@covered, number)
}

fn Named.check(edit self, active: [Sketch]) {
  if not @is_known {
    expect ask("DISPLAYS") == ["OK 0"]
    return
  }

  wanted = if @x is some(x) { shown_at(x, active) } else { shown_everywhere(active) }

  if @is_connected {
    expect @apply(hear("named", 200ms)) == [] and @showing.keys().sorted() == names_of(wanted)
  }

  state = if @is_connected { "online" } else { "offline" }
  count = wanted.count(sketch => not @acked.has(sketch.name()))
  expect ask("DISPLAYS") == ["OK 1", "n {@place()} {state} {count}"]
  for id, text in sketch_ids {
    expect answer_to("REACH {text}") == wanted
      .filter(sketch => sketch.id == id)
      .map(
        sketch => "n {sketch.revision} {if @acked.has(sketch.name()) { "acked" } else { "unacked" }}"
      )
  }
}

type Deed = reconnect | move(x: Few?) | ack(behind: Bool) | forget | restart(Stop)

// These are too quick for the display to fall silent.
data Turn { clock: Reading?, arrival: Sketch, is_acked: Bool, deed: Deed }

test "a named display agrees with a model however the clock is set, across restarts" (
  turns: [Turn; 8],
) {
  set_time_limit(120s)
  with_server(() => {
    var model = Model(room: 2_000, waiting_room: 1_000), named = Named {}
    named.connect(none)
    for turn in turns {
      if turn.clock is some(minute) {
        model.set_clock(minute)
        set_clock(noon + 1m * minute)
        wait(1s)
      }

      sketch = turn.arrival
      _ = (model.receive(sketch), broadcast(sketch.text(noon, 1m)))
      named.check(model.active())
      if turn.is_acked and named.is_connected { named.acknowledge(named.batches.size) }

      match turn.deed {
        :reconnect => named.connect(named.x)
        :move(x) => named.connect(x.map(few => Int(few)))
        :ack(behind) => if named.is_connected {
          named.acknowledge(
            if behind { named.batches.size.ceil_div(2) } else { named.batches.size }
          )
        }
        :forget => {
          named.disconnect()
          expect ask("FORGET n") == ["OK 0"]
          named = Named {}
        }
        :restart(stop) => {
          named.disconnect()
          restart(stop)
        }
      }

      named.check(model.active())
    }
  })
}
