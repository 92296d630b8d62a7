// The rules on time, revisions and superseding, in the terms that the claims use. Nothing here
// runs.
part of roster

pub spec fn Roster.has_issued(self, alert: Alert, now: Moment) -> Bool {
  alert.issued <= now or @taken_over.has(AlertName { id: alert.id, revision: alert.revision })
}

pub spec fn Roster.have_issued(self, names: [AlertName], now: Moment) -> Bool {
  every alert: Alert {
    if @stores(alert) and names.has(alert.name()) { @has_issued(alert, now) }
  }
}

pub spec fn Roster.has_same_issued(self, other: Roster, now: Moment) -> Bool {
  every alert: Alert {
    if @stores(alert) { @has_issued(alert, now) == other.has_issued(alert, now) }
  }
}

pub spec fn has_run_out(alert: Alert, now: Moment) -> Bool {
  alert.expires <= now or alert.expires <= alert.issued
}

// The spec's rule on time, and that no higher revision has taken over.
pub spec fn Roster.has_active(self, alert: Alert, now: Moment) -> Bool {
  @has_issued(alert, now) and not has_run_out(alert, now) and not @has_update_of(alert, now)
}

pub spec fn Roster.has_update_of(self, alert: Alert, now: Moment) -> Bool {
  @has_overtaken(AlertName { id: alert.id, revision: alert.revision }, now)
}

pub spec fn Roster.has_overtaken(self, name: AlertName, now: Moment) -> Bool {
  any _, other in @held { @takes_over(other.alert, name, now) }
}

// The same, for a higher revision that's kept. No alert that's held or kept has one.
pub spec fn Roster.has_ousted(self, name: AlertName, now: Moment) -> Bool {
  @kept.get(name.id) is some(kept) and @takes_over(kept.alert, name, now)
}

pub spec fn Roster.takes_over(self, update: Alert, name: AlertName, now: Moment) -> Bool {
  update.id == name.id and update.revision > name.revision and @has_issued(update, now)
}

// Whether the alert is held or kept.
pub spec fn Roster.stores(self, alert: Alert) -> Bool {
  (any _, held in @held { held.alert.value == alert })
    or (@kept.get(alert.id) is some(kept) and kept.alert.value == alert)
}

// Whether the alert is held or kept, and is active whenever the clock says that time.
pub spec fn Roster.warns_of(self, alert: Alert, now: Moment) -> Bool {
  @stores(alert) and @has_active(alert, now)
}

// Whether the same alerts are active in both, at `now` and at every later time.
pub spec fn Roster.is_like(self, other: Roster, now: Moment) -> Bool {
  every later: Moment {
    every alert: Alert {
      later < now or @warns_of(alert, later) == other.warns_of(alert, later)
    }
  }
}

// Like `warns_of`, once `added` is held too.
pub spec fn Roster.would_warn_of(self, alert: Alert, now: Moment, added: Alert) -> Bool {
  (@warns_of(alert, now)
      or (alert == added and @has_active(alert, now) and not @has_ousted(alert.name(), now)))
    and not @takes_over(added, AlertName { id: alert.id, revision: alert.revision }, now)
}

// Whether the alert has expired or been replaced.
pub spec fn Roster.is_done_with(self, alert: Alert, now: Moment) -> Bool {
  @has_ended(alert, now) or @has_update_of(alert, now)
}

pub spec fn Roster.has_ended(self, alert: Alert, now: Moment) -> Bool {
  @has_issued(alert, now) and has_run_out(alert, now)
}

// Whether every alert that's active or waiting at that time is held, and isn't just kept.
pub spec fn Roster.is_recalled(self, now: Moment) -> Bool {
  every _, kept in @kept { @has_ended(kept.alert, now) }
}

pub spec fn Roster.waiting_at(self, now: Moment) -> Int {
  @held.count((_, held) => not @has_issued(held.alert, now) and not @has_update_of(held.alert, now))
}

pub spec fn Roster.room_used(self) -> Int { @held.size + @kept.size }

// Whether no serial that was given out has come back or gone to another alert. A display knows its
// alerts by their serials, so it wouldn't be told of one that took the place of another.
pub spec fn Roster.follows(self, earlier: Roster) -> Bool {
  @next_serial >= earlier.next_serial
    and (every serial, held in @held { earlier.allows(serial, held.alert) })
    and every _, kept in @kept { earlier.allows(kept.serial, kept.alert) }
}

// Whether the serial is that alert's, or hasn't been given out.
spec fn Roster.allows(self, serial: Serial, alert: Frozen<Alert>) -> Bool {
  serial >= @next_serial
    or @held.get(serial)?.alert == alert
    or (@kept.get(alert.id) is some(kept) and kept.serial == serial and kept.alert == alert)
}

// Whether no two of the alerts that are held or kept have the same ID and revision.
pub spec fn Roster.has_distinct_names(self) -> Bool {
  every a: Alert {
    every b: Alert {
      if @stores(a) and @stores(b) and a.id == b.id and a.revision == b.revision { a == b }
    }
  }
}

// Whether the picture has just the held alerts, and is right about their times and revisions.
pub spec fn Roster.is_in(self, picture: Picture, now: Moment) -> Bool {
  (every serial: Serial { picture.get(serial)?.alert == @held.get(serial)?.alert })
    and every _, entry in picture { @is_right(entry.alert, entry.standing, now) }
}

// Whether `standing` is the truth about an alert at that time.
pub spec fn Roster.bears_out(self, alert: Alert, standing: Standing, now: Moment) -> Bool {
  opaque

  @is_right(alert, standing, now) and @is_fair(alert, standing, now)
}

spec fn Roster.is_right(self, alert: Alert, standing: Standing, now: Moment) -> Bool {
  match standing {
    :waiting => not @has_issued(alert, now) and not @has_update_of(alert, now)
    :replaced => @has_update_of(alert, now)
    :expired =>
      @has_issued(alert, now) and has_run_out(alert, now) and not @has_update_of(alert, now)
    :shown | :superseded(_) => @has_active(alert, now)
  }
}

spec fn Roster.is_fair(self, alert: Alert, standing: Standing, now: Moment) -> Bool {
  match standing {
    :superseded(by) => any _, other in @held {
      other.alert.name() == by and @has_active(other.alert, now) and may_hide(other.alert, alert)
    }
    :shown => every _, other in @held {
      not (@has_active(other.alert, now) and may_hide(other.alert, alert))
    }
    :waiting | :replaced | :expired => true
  }
}

spec fn Roster.has_current(self, current: Map<AlertId, Revision>, now: Moment) -> Bool {
  (every _, held in @held {
    if @has_issued(held.alert, now) {
      current.get(held.alert.id) is some(revision) and revision >= held.alert.revision
    }
  })
    and (every id, revision in current {
      any _, held in @held {
        held.alert.id == id and held.alert.revision == revision and @has_issued(held.alert, now)
      }
    })
}
