import ./polygon { Point }
import ./samples { Few }

type Step =
  | join(who: Bool, is_gateway: Bool)
  | leave(Few)  // These two pick one of the latest links, which may have been replaced.
  | ack(link: Few, serial: Few)
  | forget(who: Bool)
  | write  // A round reaches the disk, but the reply may be lost.
  | confirm
  | restart

fn name_of(who: Bool) -> DisplayName {
  if who { "a" } else { "b" }
}

// `truth` is what the disk would have if every edit were saved at once.
test "however saves and edits interleave, only what's on disk counts, and all of it gets there" (
  steps: [Step; 30],
) {
  stored = Set.of([0, 1, 2, 3])
  var disk = Register.new(), truth = Register.new(), names = new(disk)
  var links = List<Link>(), online = Map<DisplayName, Link>(), is_written = false
  for step in steps[..] + [Step.write, :confirm, :write, :confirm] {
    match step {
      :join(who, is_gateway) => {
        (name, place) =
          (name_of(who), if is_gateway { Scope.everywhere } else { Scope.at(Point { x: 0, y: 0 }) })
        link = names.join(name, place)?.link else panic("there's room")
        links.insert(0, link)
        online[name] = link
        if truth.records.get(name)?.place != place { truth.place(name, place) }
      }
      :leave(age) => if links.get(age) is some(link) {
        names.leave(link)
        online.retain((_, other) => other != link)
      }
      :ack(age, serial) => if links.get(age) is some(link) {
        is_current = online.get(link.name) == link
        expect (names.acknowledge(link, Set.of([Int(serial)])) is not none) == is_current
        if is_current { truth.acknowledge(link.name, Set.of([Int(serial)]), stored) }
      }
      :forget(who) => {
        expect (names.forget(name_of(who)) is none) == online.has(name_of(who))
        if not online.has(name_of(who)) { truth.forget(name_of(who)) }
      }
      :write => if names.begin_save() is some(edits) {
        disk.apply(edits, stored)
        is_written = true
      }
      :confirm => if replace(edit is_written, false) { names.end_save(stored) }
      :restart =>
        (names, truth, links, online, is_written) = (new(disk), copy disk, [], Map(), false)
    }

    for name in [name_of(true), name_of(false)] {
      (live, wanted) = (names.register.records.get(name), truth.records.get(name))
      expect live?.place == wanted?.place
      if live is some(record) and not record.acked.is_empty() {
        expect disk.records[name].acked.has_all(record.acked)
        expect truth.records[name].acked.has_all(record.acked)
      }

      if names.round_for(name) <= names.saved_round() {
        expect live == wanted and disk.records.get(name) == wanted
      }
    }
  }

  expect disk.records == truth.records and names.register.records == truth.records
}
