// Decides which alerts get onto the roster, and remembers the revisions that have left it.
must only panic explicitly

import bytes { Bytes }
import ./alert { Alert, AlertId, Name, Revision }
import ./roster { Held, Kept, Picture, Roster, Serial, Standing }

pub const max_held = 2_000

type Room = Int where 0 <= it <= max_held

pub data Limits {
  held: Room,     // Expired alerts are kept in what the active and waiting ones leave of this.
  waiting: Room,  // It's lower, so that alerts which are dated far ahead can't shut out live ones.
}

pub const usual_limits = Limits { held: max_held, waiting: 1_000 }

pub type Refusal =
  | duplicate  // This revision has arrived before.
  | stale      // A higher revision has taken over.
  | full       // There's no room to hold it.

pub type Book {
  pub readonly roster: Roster = Roster.new(),

  // The highest revision of each ID that has left the roster. It's kept for good, since a copy of
  // that revision or of a lower one may turn up at any time.
  retired: Map<AlertId, Revision> = Map(),
}
  // No alert is on the roster twice.
  // allow(slow-guard): `admit` keeps the roster to about `max_held` alerts.
  claim every a, first in @roster.held {
    every b, second in @roster.held {
      a == b or first.alert.id != second.alert.id or first.alert.revision != second.alert.revision
    }
  }

  // **Revisions.** Once a revision has left, no lower one is on the roster to take its place.
  claim every _, held in @roster.held {
    not has_passed(@retired, held.alert.id, held.alert.revision)
  }

  // Nothing that was admitted is ever forgotten.
  claim every method except [restore] {
    every name: Name {
      if (old self).has_seen(name) { @has_seen(name) }
    }
  }

  // Nothing else counts as seen, but for the revisions below one that was held.
  claim every method except [admit, restore] {
    every name: Name {
      if @has_seen(name) {
        (old self).has_seen(name) or any _, held in old @roster.held {
          held.alert.id == name.id and held.alert.revision > name.revision
        }
      }
    }
  }
  claim every method except [restore] {
    if (old @roster).is_linked() { @roster.is_linked() }
  }
  claim every method except [restore] { @roster.follows(old @roster) }

pub Book is Bytes
pub Refusal is Bytes

// Whether this revision or a higher one has left the roster.
spec fn has_passed(retired: Map<AlertId, Revision>, id: AlertId, revision: Revision) -> Bool {
  retired.get(id) is some(highest) and revision <= highest
}

pub spec fn Book.has_seen(self, name: Name) -> Bool {
  has_passed(@retired, name.id, name.revision) or any _, held in @roster.held {
    held.alert.id == name.id and held.alert.revision == name.revision
  }
}

// An update that takes effect at once needs no room of its own.
pub spec fn Book.has_room_for(self, alert: Alert, now: Moment) -> Bool {
  @roster.held.size < max_held
    or (alert.issued <= now and any _, held in @roster.held {
      held.alert.id == alert.id and held.alert.revision < alert.revision
    })
}

pub fn Book.new() -> Book {
  claim result.roster.held.is_empty() and result.roster.is_linked()
  claim every name: Name { not result.has_seen(name) }

  Book {}
}

pub fn Book.admit(edit self, take alert: Alert, now: Moment, limits: Limits = usual_limits)
    fails Refusal {
  spec name = (old alert).name()
  spec is_old = (old self).has_seen(name) or (old @roster).has_update_of(old alert, now)

  // **Copies.** An ID and revision is admitted once, and not after a higher one has taken over.
  claim if is_old { fails }
  claim if succeeds { @has_seen(name) }
  claim if fails { identical(self, old self) }

  // It remembers this one revision and no other, so a lower one can still arrive while this waits.
  claim every other: Name {
    if @has_seen(other) { other == name or (old self).has_seen(other) }
  }

  // Any other alert gets in if there's room, and pushes nothing out.
  claim succeeds == (not is_old and (old self).has_room_for(old alert, now))
  claim if fails :full { not is_old }
  claim if fails :duplicate | :stale { is_old }
  claim if succeeds {
    any _, held in @roster.held { held.alert.value == old alert }
  }

  claim every serial, held in old @roster.held { @roster.held.get(serial)?.alert == held.alert }

  // Nothing else gets in with it.
  claim if succeeds { @roster.held.size == old @roster.held.size + 1 }
  claim every serial, held in @roster.held {
    (old @roster.held).has(serial) or held.alert.value == old alert
  }

  // At any time, what's active is what would have been, with this one added.
  claim every later: Moment {
    every other: Alert {
      if succeeds {
        @roster.warns_of(other, later) == (old @roster).would_warn_of(other, later, old alert)
      }
    }
  }

  if @refusal_of(alert, now, limits) is some(refusal) { fail refusal }
  @roster.add(alert)
}

fn Book.refusal_of(self, alert: Alert, now: Moment, limits: Limits) -> Refusal? {
  retired = @retired.get(alert.id) else -1
  if alert.revision < retired or not @roster.updates_of(alert, now).is_empty() { return :stale }

  if alert.revision == retired or @roster.has(alert.name()) { return :duplicate }
  if now < alert.issued and @roster.count_waiting(now) >= limits.waiting { return :full }
  if @roster.size() < limits.held { return none }

  // An update makes room for itself, so a full book can still be corrected and emptied.
  is_update = alert.issued <= now and @roster.any(held => alert.is_update_of(held))

  // So does one that's over, even if that has only just happened.
  if is_update or @roster.picture_at(now).any((_, entry) => entry.standing.is_over()) {
    none
  } else {
    :full
  }
}

// Brings back the expired alerts that aren't over at `now`, as the clock has been put back.
pub fn Book.recall(edit self, now: Moment) { @roster.recall(now) }

// Has these revisions count as issued from now on.
pub fn Book.take_over(edit self, names: [Name]) {
  for name in names { _ = @roster.take_over(name) }
}

// Removes the alerts that have been replaced, and keeps those that have expired.
// Returns where each held alert stood, including those.
pub fn Book.retire(edit self, now: Moment) -> Picture {
  // A warning that's still to run is never thrown away, even if it's superseded for now.
  claim every serial, held in old @roster.held {
    if now < held.alert.expires and not (old @roster).has_update_of(held.alert, now) {
      @roster.held.get(serial)?.alert == held.alert
    }
  }

  // Exactly those that are over leave.
  claim every serial: Serial {
    @roster.held.get(serial)?.alert
      == if (old @roster.held).get(serial) is some(held)
          and not (old @roster).is_done_with(held.alert, now) {
            held.alert
          } else {
            none
          }
  }

  claim @roster.held.size <= old @roster.held.size
  claim every _, held in old @roster.held {
    if (old @roster).is_done_with(held.alert, now) { @roster.held.size < old @roster.held.size }
  }

  // That makes no difference to what's active, now or later.
  claim every later: Moment {
    every alert: Alert {
      if later >= now {
        @roster.warns_of(alert, later) == (old @roster).warns_of(alert, later)
      }
    }
  }

  claim every _, held in @roster.held {
    every standing: Standing {
      if (old @roster).bears_out(held.alert, standing, now) {
        @roster.bears_out(held.alert, standing, now)
      }
    }
  }

  // A revision that never arrived is only shut out once a higher one's issue time has come.
  claim every name: Name {
    if @has_seen(name) {
      (old self).has_seen(name) or (old @roster).has_overtaken(name, now)
    }
  }

  picture = @roster.picture_at(now)
  @take_over(@roster.takeovers_in(picture, @retired))
  prove every _, gone in picture {
    every _, kept in picture {
      if gone.standing.is_over()
          and not kept.standing.is_over()
          and gone.alert.id == kept.alert.id {
        gone.alert.revision < kept.alert.revision
      }
    }
  }

  // An expired revision is replaced like any other, or it could come back over its update.
  for _, entry in picture {
    if entry.standing is not :waiting { @let_go(entry.alert.id) }
  }

  for serial, entry in picture {
    invariant if (old @roster).is_linked() { @roster.is_linked() }
    invariant @roster.follows(old @roster)
    invariant every other: Serial {
      @roster.held.get(other)?.alert
        == if picture.get(other) is some(done)
            and done.standing.is_over()
            and not _rest.has(other) {
              none
            } else {
              picture.get(other)?.alert
            }
    }

    invariant every other, done in picture {
      if done.standing.is_over() {
        _rest.has(other) or has_passed(@retired, done.alert.id, done.alert.revision)
      } else {
        not has_passed(@retired, done.alert.id, done.alert.revision)
      }
    }

    invariant @roster.held.size <= old @roster.held.size
    invariant every other, done in picture {
      if done.standing.is_over() {
        _rest.has(other) or @roster.held.size < old @roster.held.size
      }
    }

    invariant every id, revision in old @retired { has_passed(@retired, id, revision) }
    invariant every id, revision in @retired {
      has_passed(old @retired, id, revision) or any _, held in old @roster.held {
        held.alert.id == id and held.alert.revision >= revision and held.alert.issued <= now
      }
    }

    if entry.standing is :expired { @roster.keep(serial) }
    if entry.standing is :replaced {
      @retired[entry.alert.id] = max(entry.alert.revision, @retired.get(entry.alert.id) else 0)
      @roster.remove(serial)
    }
  }

  picture
}

// Lets go of an expired alert, if the one that was just admitted has taken its room.
pub fn Book.make_room(edit self, limits: Limits) {
  if @roster.size() + @roster.kept.size > limits.held and @roster.first_to_expire() is some(id) {
    @let_go(id)
  }
}

fn Book.let_go(edit self, id: AlertId) {
  if @roster.let_go(id) is some(revision) { @retired[id] = revision }
}

// ## Snapshots

pub type Row =
  | next_serial(Serial)
  | retired(AlertId, Revision)
  | held(Serial, Held)
  | taken_over(Name)
  | kept(Kept)

pub Row is Bytes

// The held alerts come last, so that each can be checked against what has left.
pub fn Book.each_row(self, save: fn(take Row)) {
  save(:next_serial(@roster.next_serial))
  for id, revision in @retired { save(:retired(id, revision)) }
  for _, kept in @roster.kept { save(:kept(kept)) }
  for serial, held in @roster.held { save(:held(serial, held)) }
  for name in @roster.taken_over { save(:taken_over(name)) }
}

pub fn Book.restore(edit self, row: Row) {
  match row {
    :next_serial(serial) => @roster = Roster.starting_at(serial)
    :retired(id, revision) => {
      if not @roster.held.is_empty() { panic("the held alerts are saved last") }
      @retired[id] = revision
    }
    :held(serial, held) => {
      if held.alert.revision <= (@retired.get(held.alert.id) else -1)
          or @roster.any(
            other => other.id == held.alert.id and other.revision == held.alert.revision
          ) {
        panic("a saved alert is held once, and hasn't left")
      }

      @roster.restore(serial, held)
    }
    :kept(kept) => @roster.restore_kept(kept)
    :taken_over(name) => @take_over([name])
  }
}

// Older builds didn't save which revisions had taken over. They're the ones that were last seen
// active, after a lower one had left.
pub fn Book.restore_takeover(edit self, serial: Serial, standing: Standing) {
  if standing.is_active()
      and @roster.held.get(serial) is some(held)
      and @retired.has(held.alert.id) {
    @take_over([held.alert.name()])
  }
}
