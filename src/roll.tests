import ./polygon { Point }
import ./samples { Few }

type Step =
  | join(who: Bool, is_gateway: Bool)
  | leave(Few)  // These two pick one of the latest keys, which may have been replaced.
  | ack(key: Few, serial: Few)
  | forget(who: Bool)
  | write  // A round reaches the disk, but the reply may be lost.
  | confirm
  | restart

fn name_of(who: Bool) -> DisplayName {
  if who { "a" } else { "b" }
}

// `truth` is what the disk would have if every edit were saved at once.
test "however saves and edits interleave, only what's on disk counts, and all of it gets there" (
  steps: [Step; 30],
) {
  stored = Set.of([0, 1, 2, 3])
  var disk = Register.new(), truth = Register.new(), state = new(disk)
  var keys = List<ConnectionKey>(), online = Map<DisplayName, ConnectionKey>(), is_written = false
  for step in steps[..] + [Step.write, :confirm, :write, :confirm] {
    match step {
      :join(who, is_gateway) => {
        (name, place) =
          (name_of(who), if is_gateway { Scope.everywhere } else { Scope.at(Point { x: 0, y: 0 }) })
        key = state.join(name, place)?.key else panic("there's room")
        keys.insert(0, key)
        online[name] = key
        if truth.records.get(name)?.place != place { truth.place(name, place) }
      }
      :leave(age) => if keys.get(age) is some(key) {
        state.leave(key)
        online.retain((_, other) => other != key)
      }
      :ack(age, serial) => if keys.get(age) is some(key) {
        is_current = online.get(key.name) == key
        expect (state.acknowledge(key, Set.of([Int(serial)])) is not none) == is_current
        if is_current { truth.acknowledge(key.name, Set.of([Int(serial)]), stored) }
      }
      :forget(who) => {
        expect (state.forget(name_of(who)) is none) == online.has(name_of(who))
        if not online.has(name_of(who)) { truth.forget(name_of(who)) }
      }
      :write => if state.begin_save() is some(edits) {
        disk.apply(edits, stored)
        is_written = true
      }
      :confirm => if replace(edit is_written, false) { state.end_save(stored) }
      :restart =>
        (state, truth, keys, online, is_written) = (new(disk), copy disk, [], Map(), false)
    }

    for name in [name_of(true), name_of(false)] {
      (live, wanted) = (state.register.records.get(name), truth.records.get(name))
      expect live?.place == wanted?.place
      if live is some(record) and not record.acked.is_empty() {
        expect disk.records[name].acked.has_all(record.acked)
        expect truth.records[name].acked.has_all(record.acked)
      }

      if state.round_for(name) <= state.saved_round() {
        expect live == wanted and disk.records.get(name) == wanted
      }
    }
  }

  expect disk.records == truth.records and state.register.records == truth.records
}
