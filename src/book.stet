// Decides which alerts get onto the roster, and remembers the revisions that have left it.
must only panic explicitly

import bytes { Bytes }
import ./alert { Alert, AlertId, Revision }
import ./roster { Roster }

pub const max_held = 2_000

pub type Refusal =
  | duplicate  // This revision has arrived before.
  | stale      // A higher revision has taken over.
  | full       // There's no room to hold it.

pub type Book {
  pub readonly roster: Roster = Roster.new(),

  // The highest revision of each ID that has left the roster. It's kept for good, since a copy of
  // that revision or of a lower one may turn up at any time.
  retired: Map<AlertId, Revision> = Map(),
}

pub Book is Bytes
pub Refusal is Bytes

pub fn Book.new() -> Book { Book {} }

pub fn Book.admit(edit self, take alert: Alert, now: Moment) fails Refusal {
  if @refusal_of(alert, now) is some(refusal) { fail refusal }
  @roster.add(alert)
}

fn Book.refusal_of(self, alert: Alert, now: Moment) -> Refusal? {
  retired = @retired.get(alert.id) else -1
  if alert.revision < retired or @roster.any(held => held.replaces(alert, now)) { return :stale }

  if alert.revision == retired or @roster.any(held => held.name() == alert.name()) {
    return :duplicate
  }

  // An update makes room for itself, so a full book can still be corrected and emptied.
  is_update = @roster.any(held => alert.replaces(held, now))
  if @roster.size() >= max_held and not is_update { :full } else { none }
}

// Removes the alerts that have expired or been replaced, and remembers their revisions.
pub fn Book.retire(edit self, now: Moment) {
  for serial, entry in @roster.picture_at(now) {
    if entry.standing.is_over() {
      @retired[entry.alert.id] = max(entry.alert.revision, @retired.get(entry.alert.id) else 0)
      @roster.remove(serial)
    }
  }
}
