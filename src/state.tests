import ./book { usual_limits }
import ./polygon
import ./protocol
import ./samples { at, region, sample, verdicts_on, Few, Model, Reading, Sketch }

// Returns the verdict.
fn State.deliver(edit self, alert: Alert, seconds: Int, limits: Limits = usual_limits) -> Text {
  changes = @execute(:receive_within(limits, alert, at(seconds))) catch refusal {
    return refusal.name
  }

  own = changes.first_where(change => change.name == alert.name()) else panic("it has a verdict")
  protocol.verdict_text(:held(own.standing))
}

fn State.story(self, id: AlertId) -> List<Text> {
  @journal.history(id)
    .map(note => "{note.at.seconds()}: {note.revision} {protocol.verdict_text(note.verdict)}")
}

fn State.active_at(edit self, seconds: Int) -> Set<AlertName> {
  _ = @execute(:old_settle(at(seconds))) catch _ { panic("only an alert can be refused") }
  entries = @book.roster.picture_at(at(seconds)).values()
  Set.of(entries.filter(entry => entry.standing.is_active()).map(entry => entry.alert.name()))
}

// As if these had been delivered at time 0, but quicker.
fn state_of(alerts: [Alert]) -> State {
  var state = State {}
  for alert in alerts {
    state.book.admit(alert, at(0)) catch refusal { panic("{refusal.name}") }
  }

  _ = state.settle(at(0))
  state
}

const hour = 3_600
const year = 365 * 24 * hour

fn far_off(head: Str) -> Alert { sample(head, issued: 60 * year, expires: 61 * year) }

test "the journal says what became of each revision, and when" {
  var state = State {}
  _ = state.deliver(sample("a 2 1 flood", issued: 5), 0)
  _ = state.deliver(sample("b 1 2 flood", region, issued: 10, expires: 20), 1)
  for seconds in [5, 6, 10, 20] { _ = state.settle(at(seconds)) }
  for seconds in [21, 22] {
    _ = state.deliver(sample("a 2 1 flood"), seconds)
    _ = state.deliver(sample("a 1 1 flood"), seconds)
  }

  _ = state.deliver(sample("a 3 1 flood", expires: 30), 30)
  expect state.story("a") == [
    "0: 2 waiting",
    "5: 2 forwarded",
    "10: 2 superseded by b 1",
    "20: 2 forwarded",
    "21: 2 duplicate",
    "21: 1 stale",
    "30: 2 replaced",
    "30: 3 expired",
  ]
  expect state.book.roster.picture_at(at(30)).is_empty()
}

test "the journal keeps the latest 100 notes on an ID" {
  var state = State {}
  for revision in 0..60 { _ = state.deliver(sample("a {revision} 1 flood"), revision) }
  story = state.story("a")
  expect story.size == 100 and story.last() == "59: 59 forwarded"
}

test "a snapshot's rows bring back the same state" (arrivals: [(Reading?, Sketch); 16]) {
  var state = State {}
  for index, (reading, sketch) in arrivals {
    _ = state.deliver(sketch.alert(), reading else (index / 2))
    var restored = State {}
    state.each_row(
      row => restored.restore(bytes.try_decode<Row>(bytes.encode(row)) else panic("it reads back"))
    )
    expect bytes.encode(restored.book) == bytes.encode(state.book)
    expect bytes.encode(restored.journal) == bytes.encode(state.journal)
  }
}

test "a snapshot that was saved in one piece is still read" {
  var state = State {}, restored = State {}
  for head in ["a 1 1 flood", "a 2 1 flood", "b 1 2 flood"] { _ = state.deliver(sample(head), 0) }
  saved = bytes.encode(WholeState { book: state.book, journal: state.journal })
  expect restored.restore_whole(saved)
  expect bytes.encode(restored.book) == bytes.encode(state.book)
  expect restored.story("a")
    == ["0: 1 forwarded", "0: 1 replaced", "0: 2 forwarded", "0: 2 superseded by b 1"]
}

test "an update that took over under an older build counts as issued" {
  var state = State {}, restored = State {}
  for head in ["a 1 1 flood", "a 2 1 flood", "b 2 1 flood"] {
    _ = state.deliver(sample(head, issued: 10), 10)
  }

  _ = state.deliver(sample("a 3 1 flood", issued: 20), 10)
  state.each_row(row => if row is not :book(:taken_over(_)) { restored.restore(row) })
  _ = restored.settle(at(5))
  expect restored.story("a").last_items(2) == ["10: 2 forwarded", "10: 3 waiting"]
  expect restored.story("b") == ["10: 2 forwarded", "5: 2 waiting"]
}

test "when room is needed, the alert with the earliest expiry is let go, and stays gone" {
  alerts = List.filled_by(2_000, n => sample("e{n} 1 5 flood", expires: hour + n))
  var state = state_of(alerts)
  if each(true, false) { expect state.active_at(24 * hour).is_empty() }
  last = sample("n 1 5 flood", expires: 60 * year)
  expect state.deliver(last, 24 * hour) == "forwarded"
  expect state.active_at(hour / 2) == Set.of((alerts[1..] + [last]).map(alert => alert.name()))
  expect state.deliver(alerts[0], hour / 2) == "duplicate"
}

test "an alert that arrives long expired doesn't push out one that expired later" {
  alerts = List.filled_by(2_000, n => sample("e{n} 1 5 flood", expires: hour))
  var state = state_of(alerts)
  expect state.deliver(sample("old 1 5 flood", expires: 60), 24 * hour) == "expired"
  expect state.active_at(0) == Set.of(alerts.map(alert => alert.name()))
}

test "an expired revision is replaced by its update, and WHY still ends it with expired" {
  var state = state_of([sample("a 1 1 flood", expires: 10), sample("a 2 1 flood", issued: 20)])
  for seconds in [10, 20] { _ = state.active_at(seconds) }
  expect state.active_at(5) == Set.of([AlertName { id: "a", revision: 2 }])
  expect state.story("a") == ["0: 1 forwarded", "0: 2 waiting", "10: 1 expired", "20: 2 forwarded"]
}

test "alerts that are dated far ahead don't shut out a live one" {
  var state = State {}
  for n in 0..2_000 { _ = state.deliver(far_off("w{n} 1 0 frost"), 0) }
  expect state.deliver(sample("t 1 9 tornado"), 0) == "forwarded"
}

test "only 1,000 alerts may wait, and another can be sent again when there's room" {
  var state = state_of(List.filled_by(999, n => far_off("w{n} 1 5 flood")))
  expect state.deliver(far_off("w999 1 5 flood"), 0) == "waiting"
  expect state.deliver(far_off("w1000 1 5 flood"), 0) == "full"
  expect state.deliver(far_off("w0 1 5 flood"), 0) == "duplicate"
  expect state.deliver(sample("t 1 5 tornado"), 0) == "forwarded"
  expect state.deliver(far_off("t 0 5 tornado"), 0) == "stale"
  expect state.deliver(far_off(each("t 2 5 tornado", "w0 2 5 flood")), 0) == "full"
  expect state.deliver(sample("w0 2 5 flood", issued: -60, expires: -60), 0) == "expired"
  expect state.deliver(far_off("w1000 1 5 flood"), 0) == "waiting"
}

test "an older build's commands may leave more than 1,000 waiting, and none of those is dropped" {
  var state = state_of(List.filled_by(1_000, n => far_off("w{n} 1 5 flood")))
  _ = state.execute(:old_receive(far_off("old 1 5 flood"), at(0)))
  expect state.deliver(far_off("new 1 5 flood"), 0) == "full"
  expect state.deliver(sample("t 1 5 tornado"), 0) == "forwarded"
  expect state.active_at(60 * year).size == 1_001
}

// Each step may set the clock, and delivers an alert before the server has noticed that.
test "a crowded server agrees with a model however its clock is set" (
  steps: [(Reading?, Sketch); 24],
  room: Few,
  waiting_room: Few,
) {
  limits = Limits { held: room + 1, waiting: waiting_room }
  var state = State {}, model = Model(limits.held, limits.waiting), now = 0
  for (reading, sketch) in steps {
    now = reading else now
    model.set_clock(now)
    expect model.receive(sketch).has(state.deliver(sketch.alert(), now, limits))
    expect state.active_at(now) == Set.of(model.active().map(other => other.alert().name()))
  }
}

test "alerts that come back are superseded just as the model says, as the clock goes on" (
  steps: [(Sketch, [Reading; 2]); 24],
) {
  var state = State {}, model = Model(room: 2_000, waiting_room: 1_000), now = 0
  for (sketch, readings) in steps {
    expect model.receive(sketch).has(state.deliver(sketch.alert(), now))
    for reading in readings {
      now = reading
      model.set_clock(now)
      _ = state.active_at(now)
      entries = state.book.roster.picture_at(at(now)).values()
      for active in model.active() {
        entry =
          entries.first_where(entry => entry.alert.value == active.alert()) else panic("it's held")
        expect verdicts_on(active, model.active()).has(protocol.verdict_text(:held(entry.standing)))
      }
    }
  }
}

// ## Named displays

fn State.save(edit self, edits: Edits, seconds: Int = 0) {
  _ = @execute(:edit_register(edits, at(seconds))) catch _ { panic("only an alert can be refused") }
}

fn State.acked_by(self, name: Str) -> List<Serial> { @register.records[name].acked.keys().sorted() }

fn acking(serials: [Serial]) -> Edits { Edits { acked: Map.of_pairs([("g", Set.of(serials))]) } }

// A gateway `g` has acknowledged the alerts a and b, whose serials are 0 and 1.
fn state_with_gateway() -> State {
  var state = state_of([sample("a 1 1 flood"), sample("b 1 1 fire", expires: 10)])
  state.save(Edits { ..acking([0, 1]), placed: Map.of_pairs([("g", :everywhere)]) })
  state
}

test "an acknowledgment is kept while its alert may come back, and no longer" {
  var state = state_with_gateway()
  _ = state.deliver(sample("a 2 1 flood"), 20)
  state.save(acking([2]), 20)
  expect state.acked_by("g") == [1, 2]
}

test "a name that's placed again starts with nothing, and one that's forgotten is gone" {
  var state = state_with_gateway()
  state.save(Edits { ..acking([1]), placed: Map.of_pairs([("g", :everywhere)]) })
  expect state.acked_by("g") == [1]
  state.save(Edits { forgotten: Set.of(["g"]) })
  expect state.register.records.is_empty()
}

test "a snapshot's rows bring back the names, their places and their acknowledgments" {
  var state = state_with_gateway(), restored = State {}
  state.save(Edits { placed: Map.of_pairs([("s", :at(polygon.Point { x: 5, y: -5 }))]) })
  state.each_row(
    row => restored.restore(bytes.try_decode<Row>(bytes.encode(row)) else panic("it reads back"))
  )
  expect restored.register.records == state.register.records
}

test "saving the same edits again makes no difference" (edits: Edits) {
  var state = state_with_gateway()
  state.save(edits)
  once = state.register.records
  state.save(edits)
  expect state.register.records == once
}
