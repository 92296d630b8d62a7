// Keeps the alerts that have expired, and holds them again if the clock is put back.
part of roster

// Moves a held alert to `kept`, which mustn't have one for its ID yet.
pub fn Roster.keep(edit self, serial: Serial) {
  alert = @unhold(serial) else return
  @kept[alert.id] = Kept { serial, alert }
}

// Stops keeping that ID's expired alert, and returns its revision.
pub fn Roster.let_go(edit self, id: AlertId) -> Revision? {
  gone = try @kept.swap_remove(id)
  _ = @taken_over.swap_remove(gone.alert.name())
  gone.alert.revision
}

// The kept alert with the earliest expiry. Of several, it's the first to have arrived.
pub fn Roster.first_to_expire(self) -> AlertId? {
  claim (result is none) == @kept.is_empty()
  claim if result is some(id) {
    @kept.get(id) is some(first)
      and every _, kept in @kept { first.alert.expires <= kept.alert.expires }
  }

  var first: read Kept? = none
  for _, kept in @kept {
    invariant if first is some(best) { @kept.get(best.alert.id) == best }
    invariant every id, done in @kept {
      _rest.has(id) or (first is some(best) and best.alert.expires <= done.alert.expires)
    }

    if first is some(best)
        and (best.alert.expires, best.serial) < (kept.alert.expires, kept.serial) {
      continue
    }

    first = kept
  }

  first?.alert.id
}

// Whether the clock has been put back to before a kept alert was over.
fn Roster.is_due_back(self, alert: Alert, now: Moment) -> Bool {
  not (alert.has_expired(now) and @counts_as_issued(alert, now))
}

// Holds the kept alerts again if they're not over at `now`.
pub fn Roster.recall(edit self, now: Moment) {
  spec was = old self
  claim if was.is_recalled(now) { identical(self, was) }
  claim @room_used() == was.room_used()
  claim every id, kept in @kept { was.kept.get(id) == kept and was.has_ended(kept.alert, now) }
  claim every id, kept in was.kept { @kept.has(id) or @held.get(kept.serial)?.alert == kept.alert }
  claim every serial, held in was.held { @held.get(serial)?.alert == held.alert }
  claim every serial, held in @held {
    was.held.has(serial)
      or (not @kept.has(held.alert.id)
        and was.kept.get(held.alert.id) == Kept { serial, alert: held.alert })
  }

  var due = List<AlertId>()
  for id, kept in @kept {
    invariant every other in due {
      @kept.get(other) is some(done) and not @has_ended(done.alert, now)
    }

    invariant every other, done in @kept {
      _rest.has(other) or @has_ended(done.alert, now) or due.has(other)
    }

    if @is_due_back(kept.alert, now) { due.push(id) }
  }

  prove if was.is_recalled(now) { due.is_empty() } by { prove due.is_empty() or due.has(due[0]) }
  for at, id in due {
    invariant if was.is_linked() { @is_linked() }
    invariant if at == 0 { identical(self, was) }
    invariant @room_used() == was.room_used()
    invariant every other, kept in @kept {
      was.kept.get(other) == kept and not due[..at].has(other)
    }

    invariant every other, kept in was.kept {
      @kept.has(other) or @held.get(kept.serial)?.alert == kept.alert
    }

    invariant every serial, held in was.held { @held.get(serial)?.alert == held.alert }
    invariant every serial, held in @held {
      was.held.has(serial)
        or (not @kept.has(held.alert.id)
          and was.kept.get(held.alert.id) == Kept { serial, alert: held.alert })
    }

    if @kept.swap_remove(id) is some(kept) { @bring_back(kept.serial, kept.alert) }
  }
}
