// A revision *takes over* when it replaces a lower one. From then on it counts as issued, whatever
// the clock says.
part of roster

fn Roster.counts_as_issued(self, alert: Alert, now: Moment) -> Bool {
  alert.issued <= now or @taken_over.has(alert.name())
}

// The higher revisions that have taken over from `alert`. One does that even if it has already
// expired, which is how an alert is canceled.
pub fn Roster.updates_of(self, alert: Alert, now: Moment) -> List<AlertName> {
  claim every name: AlertName {
    result.has(name)
      == (name.id == alert.id
        and name.revision > alert.revision
        and (@kept.get(name.id)?.alert.revision == name.revision
          or any _, held in @held { held.alert.is_named(name) and @has_issued(held.alert, now) }))
  }

  var names = List<AlertName>()
  for _, held in @held {
    invariant every name in names {
      name.id == alert.id
        and name.revision > alert.revision
        and any _, done in @held { done.alert.is_named(name) and @has_issued(done.alert, now) }
    }

    invariant every serial, done in @held {
      if not _rest.has(serial) and @takes_over(done.alert, alert.name(), now) {
        names.has(done.alert.name())
      }
    }

    if held.alert.is_update_of(alert) and @counts_as_issued(held.alert, now) {
      names.push(held.alert.name())
    }
  }

  if @kept.get(alert.id) is some(kept) and kept.alert.revision > alert.revision {
    names.push(kept.alert.name())
  }

  names
}

spec fn is_replaced_in(picture: Picture, id: AlertId) -> Bool {
  any _, entry in picture { entry.alert.id == id and entry.standing is :replaced }
}

pub spec fn Roster.is_taking_over(
  self,
  name: AlertName,
  picture: Picture,
  retired: Map<AlertId, Revision>,
) -> Bool {
  not @taken_over.has(name)
    and (@kept.has(name.id) or retired.has(name.id) or is_replaced_in(picture, name.id))
    and any _, entry in picture {
      entry.alert.is_named(name) and entry.standing is not :waiting | :replaced
    }
}

// The revisions that are taking over in `picture`, from a lower one that's held, kept or `retired`.
fn Roster.takeovers_in(self, picture: Picture, retired: Map<AlertId, Revision>) -> List<AlertName> {
  claim every name: AlertName { result.has(name) == @is_taking_over(name, picture, retired) }

  var replaced = Set<AlertId>(), names = List<AlertName>()
  for _, entry in picture {
    invariant every id in replaced { is_replaced_in(picture, id) }
    invariant every serial, done in picture {
      _rest.has(serial) or done.standing is not :replaced or replaced.has(done.alert.id)
    }

    if entry.standing is :replaced { _ = replaced.add(entry.alert.id) }
  }

  for _, entry in picture {
    invariant every name in names { @is_taking_over(name, picture, retired) }
    invariant every serial, done in picture {
      if not _rest.has(serial)
          and done.standing is not :waiting | :replaced
          and @is_taking_over(done.alert.name(), picture, retired) {
        names.has(done.alert.name())
      }
    }

    id = entry.alert.id
    if entry.standing is not :waiting | :replaced
        and (replaced.has(id) or @kept.has(id) or retired.has(id))
        and not @taken_over.has(entry.alert.name()) {
      names.push(entry.alert.name())
    }
  }

  names
}

// Has these revisions count as issued from now on. Returns them, but for any that already did or
// have left.
pub fn Roster.take_over(edit self, names: [AlertName]) -> List<AlertName> {
  spec was = old self
  claim identical(@held, was.held) and identical(@kept, was.kept)
  claim every name: AlertName {
    @taken_over.has(name) == (was.taken_over.has(name) or (names.has(name) and @has(name)))
  }

  // While the clock moves on, that makes no difference if their times have come.
  claim every now: Moment {
    if was.have_issued(names, now) { @is_like(was, now) }
  }

  var added = List<AlertName>()
  for name in names {
    if @has(name) and @taken_over.add(name) { added.push(name) }
  }

  added
}

// Marks the revisions that replace a lower one in `picture`, before that one leaves, and returns
// them. `retired` has the highest revision of each ID that has left, where that's known.
pub fn Roster.note_takeovers(
  edit self,
  picture: Picture,
  retired: Map<AlertId, Revision>,
  now: Moment,
) -> List<AlertName> {
  spec was = old self
  proved require @is_in(picture, now)
  claim identical(@held, was.held) and identical(@kept, was.kept)
  claim every name: AlertName {
    @taken_over.has(name)
      == (was.taken_over.has(name) or was.is_taking_over(name, picture, retired))
  }

  // That makes no difference until the clock is set back.
  claim if was.is_recalled(now) { @is_recalled(now) }
  claim if was.has_distinct_names() { @has_same_issued(was, now) and @is_in(picture, now) }
  claim if was.has_distinct_names() {
    every name: AlertName { @has_overtaken(name, now) == was.has_overtaken(name, now) }
  }

  claim every _, entry in picture {
    if was.has_distinct_names() and was.bears_out(entry.alert, entry.standing, now) {
      @bears_out(entry.alert, entry.standing, now)
    }
  }

  added = @take_over(@takeovers_in(picture, retired))
  prove every _, entry in picture { was.stores(entry.alert) }
  prove if was.has_distinct_names() { @has_same_issued(was, now) }
  prove if was.has_distinct_names() {
    every _, held in was.held {
      @has_issued(held.alert, now) == was.has_issued(held.alert, now)
    }
  }

  prove if was.has_distinct_names() {
    every name: AlertName { @has_overtaken(name, now) == was.has_overtaken(name, now) }
  }

  added
}
