// Decides which alerts get onto the roster, and remembers the revisions that have left it.
must only panic explicitly

import bytes { Bytes }
import ./alert { Alert, AlertId, AlertName, Revision }
import ./picture { Entry, Picture, Serial, Standing }
import ./roster { Held, Kept, Roster, has_run_out }

pub const max_held = 2_000

type Room = Int where 0 <= it <= max_held

pub data Limits {
  held: Room,     // Expired alerts are kept in what the active and waiting ones leave of this.
  waiting: Room,  // It's lower, so that alerts which are dated far ahead can't shut out live ones.
}

pub const usual_limits = Limits { held: max_held, waiting: 1_000 }

pub type Refusal =
  | duplicate  // This revision has arrived before.
  | stale      // A higher revision has taken over.
  | full       // There's no room to hold it.

pub type Book {
  pub readonly roster: Roster = Roster.new(),

  // The highest revision of each ID that has left the roster. It's kept for good, since a copy of
  // that revision or of a lower one may turn up at any time.
  retired: Map<AlertId, Revision> = Map(),
}
  // No alert is on the roster twice.
  // allow(slow-guard): `admit` keeps the roster to about `max_held` alerts.
  claim every a, first in @roster.held {
    every b, second in @roster.held {
      a == b or first.alert.id != second.alert.id or first.alert.revision != second.alert.revision
    }
  }

  // **Revisions.** Once a revision has left, no lower one is on the roster to take its place.
  claim every _, held in @roster.held {
    not has_passed(@retired, held.alert.id, held.alert.revision)
  }

  // An expired alert that's kept is the lowest of its ID, so it can't come back over an update.
  claim every id, kept in @roster.kept { not has_passed(@retired, id, kept.alert.revision) }
  claim every _, held in @roster.held {
    if @roster.kept.get(held.alert.id) is some(kept) { kept.alert.revision < held.alert.revision }
  }

  // Nothing that was admitted is ever forgotten.
  claim every method except [restore] {
    every name: AlertName {
      if (old self).has_seen(name) { @has_seen(name) }
    }
  }

  // Nothing else counts as seen, but for the revisions below one that was held or kept.
  claim every method except [admit, restore] {
    every name: AlertName {
      if @has_seen(name) {
        (old self).has_seen(name)
          or (old self).keeps_update_of(name)
          or any _, held in old @roster.held {
            held.alert.id == name.id and held.alert.revision > name.revision
          }
      }
    }
  }
  claim every method except [restore] {
    if (old @roster).is_linked() { @roster.is_linked() }
  }
  claim every method except [restore] { @roster.follows(old @roster) }

  claim every method except [restore] {
    every id, revision in old @retired { has_passed(@retired, id, revision) }
  }

  // A revision that has taken over counts as issued until it leaves.
  claim every method except [restore] {
    every name in old @roster.taken_over {
      @roster.taken_over.has(name) or has_passed(@retired, name.id, name.revision)
    }
  }

pub Book is Bytes
pub Refusal is Bytes

// Whether this revision or a higher one has left the roster.
spec fn has_passed(retired: Map<AlertId, Revision>, id: AlertId, revision: Revision) -> Bool {
  retired.get(id) is some(highest) and revision <= highest
}

pub spec fn Book.has_seen(self, name: AlertName) -> Bool {
  has_passed(@retired, name.id, name.revision)
    or (@roster.kept.get(name.id) is some(kept) and kept.alert.revision == name.revision)
    or any _, held in @roster.held {
      held.alert.id == name.id and held.alert.revision == name.revision
    }
}

// Whether a lower revision than this one has been admitted.
pub spec fn Book.has_seen_below(self, name: AlertName) -> Bool {
  (@retired.get(name.id) is some(highest) and highest < name.revision)
    or (@roster.kept.get(name.id) is some(kept) and kept.alert.revision < name.revision)
    or any _, held in @roster.held {
      held.alert.id == name.id and held.alert.revision < name.revision
    }
}

pub spec fn Book.keeps_update_of(self, name: AlertName) -> Bool {
  @roster.kept.get(name.id) is some(kept) and kept.alert.revision > name.revision
}

// Whether a higher revision has taken over, even one that has since expired.
pub spec fn Book.has_overtaken(self, name: AlertName, now: Moment) -> Bool {
  @roster.has_overtaken(name, now) or @roster.has_ousted(name, now)
}

// Alerts that are over leave their room to it, and so does one that it replaces at once.
pub spec fn Book.has_room_for(self, alert: Alert, now: Moment, limits: Limits) -> Bool {
  (alert.issued <= now or @roster.waiting_at(now) < limits.waiting)
    and (@roster.held.size < limits.held or any _, held in @roster.held {
      @roster.is_done_with(held.alert, now)
        or (alert.issued <= now
          and held.alert.id == alert.id
          and held.alert.revision < alert.revision)
    })
}

pub fn Book.new() -> Book {
  claim result.roster.room_used() == 0
    and result.roster.taken_over.is_empty()
    and result.roster.is_linked()
  claim every name: AlertName { not result.has_seen(name) }

  Book {}
}

pub fn Book.admit(edit self, take alert: Alert, now: Moment, limits: Limits = usual_limits)
    fails Refusal {
  spec name = (old alert).name()
  spec is_old = (old self).has_seen(name) or (old self).has_overtaken(name, now)
  proved require @roster.is_recalled(now)

  // **Copies.** An ID and revision is admitted once, and not after a higher one has taken over.
  claim (fails :duplicate | :stale) == is_old
  claim if fails { identical(self, old self) }

  // It remembers this one revision and no other, so a lower one can still arrive while this waits.
  claim every other: AlertName {
    if @has_seen(other) { other == name or (old self).has_seen(other) }
  }

  // Any other alert gets in if there's room, and pushes nothing out.
  claim succeeds == (not is_old and (old self).has_room_for(old alert, now, limits))
  claim if succeeds {
    any _, held in @roster.held { held.alert.value == old alert }
  }

  claim every serial, held in old @roster.held { @roster.held.get(serial)?.alert == held.alert }

  claim identical(@roster.kept, old @roster.kept)
    and identical(@roster.taken_over, old @roster.taken_over)

  // Nothing else gets in with it.
  claim if succeeds { @roster.held.size == old @roster.held.size + 1 }
  claim every serial, held in @roster.held {
    (old @roster.held).has(serial) or held.alert.value == old alert
  }

  // At any time, what's active is what would have been, with this one added.
  claim every later: Moment {
    every other: Alert {
      if succeeds {
        @roster.warns_of(other, later) == (old @roster).would_warn_of(other, later, old alert)
      }
    }
  }

  if @refusal_of(alert, now, limits) is some(refusal) { fail refusal }
  @roster.add(alert)
}

fn Book.refusal_of(self, alert: Alert, now: Moment, limits: Limits) -> Refusal? {
  retired = @retired.get(alert.id) else -1
  if alert.revision < retired or not @roster.updates_of(alert, now).is_empty() { return :stale }

  if alert.revision == retired or @roster.has(alert.name()) { return :duplicate }
  if now < alert.issued and @roster.count_waiting(now) >= limits.waiting { return :full }
  if @roster.size() < limits.held { return none }

  // An update makes room for itself, so a full book can still be corrected and emptied.
  is_update = alert.issued <= now and @roster.any(held => alert.is_update_of(held))

  // So does one that's over, even if that has only just happened.
  if is_update or @roster.picture_at(now).any((_, entry) => entry.standing.is_over()) {
    none
  } else {
    :full
  }
}

// Brings back the expired alerts that aren't over at `now`, as the clock has been put back.
pub fn Book.recall(edit self, now: Moment) {
  claim @roster.is_recalled(now) and @roster.room_used() == (old @roster).room_used()
  claim if (old @roster).is_recalled(now) { identical(self, old self) }
  claim every serial, held in old @roster.held { @roster.held.get(serial)?.alert == held.alert }
  claim identical(@roster.taken_over, old @roster.taken_over)

  // It makes no difference to what has arrived, or to what's active at any time.
  claim every alert: Alert { @roster.stores(alert) == (old @roster).stores(alert) }
  claim every name: AlertName { @has_seen(name) == (old self).has_seen(name) }

  claim every time: Moment {
    every name: AlertName {
      @has_overtaken(name, time) == (old self).has_overtaken(name, time)
    }
  }

  claim every time: Moment {
    every alert: Alert {
      @roster.warns_of(alert, time) == (old @roster).warns_of(alert, time)
    }
  }

  @roster.recall(now)
}

// Has these revisions count as issued from now on.
pub fn Book.take_over(edit self, names: [AlertName]) { _ = @roster.take_over(names) }

// Removes the alerts that have been replaced, and keeps those that have expired. Returns where each
// held alert stood, including those.
pub fn Book.retire(edit self, now: Moment) -> Picture {
  spec was = old @roster
  claim every serial: Serial { result.get(serial)?.alert == was.held.get(serial)?.alert }
  claim every _, entry in result {
    entry.standing.is_over() == was.is_done_with(entry.alert, now)
      and (not was.is_linked() or was.bears_out(entry.alert, entry.standing, now))
  }

  // Exactly those that are over leave, so one that's only superseded for now stays.
  claim every serial: Serial {
    @roster.held.get(serial)?.alert
      == if (old @roster.held).get(serial) is some(held)
          and not (old @roster).is_done_with(held.alert, now) {
            held.alert
          } else {
            none
          }
  }

  // Of those, and of the ones that were kept already, just the replaced ones are gone.
  claim every alert: Alert {
    @roster.stores(alert) == (was.stores(alert) and not was.has_update_of(alert, now))
  }

  claim if was.is_recalled(now) { @roster.is_recalled(now) }

  // **Taking over.** A revision counts as issued for good once it has replaced a lower one, and not
  // before.
  claim every _, held in was.held {
    if was.has_issued(held.alert, now)
        and not was.has_update_of(held.alert, now)
        and (old self).has_seen_below(held.alert.name()) {
      @roster.taken_over.has(held.alert.name())
    }
  }

  claim every name in @roster.taken_over {
    was.taken_over.has(name)
      or ((old self).has_seen_below(name)
        and any _, held in was.held { held.alert.is_named(name) and held.alert.issued <= now })
  }

  claim @roster.held.size <= old @roster.held.size and @roster.room_used() <= was.room_used()
  claim every _, held in old @roster.held {
    if (old @roster).is_done_with(held.alert, now) { @roster.held.size < old @roster.held.size }
  }

  // That makes no difference to what's active, now or later.
  claim @roster.is_like(was, now)

  claim every _, held in @roster.held {
    every standing: Standing {
      if (old @roster).bears_out(held.alert, standing, now) {
        @roster.bears_out(held.alert, standing, now)
      }
    }
  }

  // A revision that never arrived is only shut out once a higher one's issue time has come.
  claim every name: AlertName {
    if @has_seen(name) {
      (old self).has_seen(name) or (old @roster).has_overtaken(name, now)
    }
  }

  @link(now)
  spec linked = @roster
  picture = @roster.picture_at(now)
  prove @roster.is_in(picture, now) and was.is_in(picture, now)
  prove every _, entry in picture {
    not was.is_linked() or was.bears_out(entry.alert, entry.standing, now)
  }

  prove linked.has_distinct_names()
  prove every serial, held in was.held {
    picture.get(serial) is some(entry) and entry.alert == held.alert
  }

  prove every _, held in was.held {
    if was.has_issued(held.alert, now)
        and not was.has_update_of(held.alert, now)
        and (old self).has_seen_below(held.alert.name()) {
      was.taken_over.has(held.alert.name())
        or linked.is_taking_over(held.alert.name(), picture, @retired)
    }
  }

  prove every name: AlertName {
    if linked.is_taking_over(name, picture, @retired) {
      (old self).has_seen_below(name)
        and any _, held in was.held { held.alert.is_named(name) and held.alert.issued <= now }
    }
  }

  _ = @roster.note_takeovers(picture, @retired, now)
  spec noted = @roster
  prove every name: AlertName {
    noted.has_overtaken(name, now) == was.has_overtaken(name, now)
  }

  prove every alert: Alert { noted.stores(alert) == was.stores(alert) }
  @clear_out(picture, now)
  proof leaving_changes_nothing(was, @roster, now)
  picture
}

// Links are all that this changes.
fn Book.link(edit self, now: Moment) {
  spec was = old @roster
  claim if was.is_linked() { @roster.is_linked_for(now) }
  claim every serial: Serial {
    @roster.held.get(serial)?.alert == was.held.get(serial)?.alert
  }

  claim @roster.held.size == was.held.size
  claim identical(@roster.kept, was.kept) and identical(@roster.taken_over, was.taken_over)
  claim every alert: Alert { @roster.stores(alert) == was.stores(alert) }
  claim every name: AlertName {
    @has_seen(name) == (old self).has_seen(name)
      and @has_seen_below(name) == (old self).has_seen_below(name)
      and @roster.has_overtaken(name, now) == was.has_overtaken(name, now)
  }

  claim every alert: Alert {
    every standing: Standing {
      @roster.bears_out(alert, standing, now) == was.bears_out(alert, standing, now)
    }
  }

  @roster.link(now)
}

// Takes out all that's over in `picture`. What has only expired is kept.
fn Book.clear_out(edit self, picture: Picture, now: Moment) {
  spec was = old @roster
  proved require @roster.is_in(picture, now)
  claim every serial: Serial {
    @roster.held.get(serial)?.alert
      == if picture.get(serial) is some(entry) and not entry.standing.is_over() {
        entry.alert
      } else {
        none
      }
  }

  claim every alert: Alert {
    @roster.stores(alert) == (was.stores(alert) and not was.has_update_of(alert, now))
  }

  claim every alert: Alert {
    if @roster.stores(alert) {
      @roster.taken_over.has(alert.name()) == was.taken_over.has(alert.name())
    }
  }

  claim every name in @roster.taken_over { was.taken_over.has(name) }
  claim if was.is_recalled(now) { @roster.is_recalled(now) }
  claim @roster.held.size <= was.held.size and @roster.room_used() <= was.room_used()
  claim every _, entry in picture {
    not entry.standing.is_over() or @roster.held.size < was.held.size
  }

  claim every name: AlertName {
    if @has_seen(name) { (old self).has_seen(name) or was.has_overtaken(name, now) }
  }

  prove every serial, held in was.held {
    picture.get(serial) is some(entry) and entry.alert == held.alert
  }

  prove every id, kept in was.kept {
    has_started(picture, id) == was.has_update_of(kept.alert, now)
  }

  @let_go_of_replaced(picture)
  @remove_ended(picture)
  prove every _, held in was.held {
    was.has_update_of(held.alert, now) or @roster.stores(held.alert)
  }

  prove every _, kept in was.kept {
    was.has_update_of(kept.alert, now) or @roster.stores(kept.alert)
  }

  prove every _, held in @roster.held {
    was.stores(held.alert) and not was.has_update_of(held.alert, now)
  }

  prove every _, kept in @roster.kept {
    was.stores(kept.alert) and not was.has_update_of(kept.alert, now)
  }

  prove every id, revision in @retired {
    has_passed(old @retired, id, revision) or was.has_overtaken(AlertName { id, revision }, now)
  }

  prove every _, held in @roster.held { (old self).has_seen(held.alert.name()) }
  prove every _, kept in @roster.kept { (old self).has_seen(kept.alert.name()) }
}

// An expired revision is replaced like any other, or it could come back over its update.
fn Book.let_go_of_replaced(edit self, picture: Picture) {
  spec was = old @roster
  claim identical(@roster.held, was.held) and @roster.room_used() <= was.room_used()
  claim every id: AlertId {
    @roster.kept.get(id) == if has_started(picture, id) { none } else { was.kept.get(id) }
  }

  claim every name in @roster.taken_over { was.taken_over.has(name) }
  claim every id, revision in @retired {
    has_passed(old @retired, id, revision)
      or (has_started(picture, id) and was.kept.get(id)?.alert.revision == revision)
  }

  for _, entry in picture {
    invariant identical(@roster.held, was.held) and @roster.room_used() <= was.room_used()
    invariant @roster.next_serial == was.next_serial
    invariant every id, kept in @roster.kept { was.kept.get(id) == kept }
    invariant every id, kept in was.kept {
      @roster.kept.has(id)
        or (has_started(picture, id) and has_passed(@retired, id, kept.alert.revision))
    }

    invariant every serial, done in picture {
      _rest.has(serial) or done.standing is :waiting or not @roster.kept.has(done.alert.id)
    }

    invariant every name in @roster.taken_over { was.taken_over.has(name) }
    invariant every name in was.taken_over {
      @roster.taken_over.has(name) or has_passed(@retired, name.id, name.revision)
    }

    invariant every id, revision in old @retired { has_passed(@retired, id, revision) }
    invariant every id, revision in @retired {
      has_passed(old @retired, id, revision)
        or (has_started(picture, id) and was.kept.get(id)?.alert.revision == revision)
    }

    if entry.standing is not :waiting { @let_go(entry.alert.id) }
  }
}

proof fn leaving_changes_nothing(was: Roster, roster: Roster, now: Moment) {
  require every serial: Serial {
    roster.held.get(serial)?.alert
      == if was.held.get(serial) is some(held) and not was.is_done_with(held.alert, now) {
        held.alert
      } else {
        none
      }
  }

  require every alert: Alert {
    roster.stores(alert) == (was.stores(alert) and not was.has_update_of(alert, now))
  }

  require every alert: Alert {
    if roster.stores(alert) {
      if was.taken_over.has(alert.name()) {
        roster.taken_over.has(alert.name())
      } else {
        not roster.taken_over.has(alert.name()) or alert.issued <= now
      }
    }
  }

  require every _, held in was.held {
    not was.is_done_with(held.alert, now) or every alert: Alert {
      if was.stores(alert) and held.alert.is_update_of(alert) { was.has_update_of(alert, now) }
    }
  }

  claim roster.is_like(was, now)

  claim every _, held in roster.held {
    every standing: Standing {
      if was.bears_out(held.alert, standing, now) { roster.bears_out(held.alert, standing, now) }
    }
  }

  prove every _, held in roster.held { roster.stores(held.alert) }
  prove every later: Moment {
    every alert: Alert {
      if later >= now and roster.stores(alert) {
        roster.has_update_of(alert, later) == was.has_update_of(alert, later)
      }
    }
  }

  prove every _, held in roster.held {
    roster.has_active(held.alert, now) == was.has_active(held.alert, now)
  }
}

spec fn has_started(picture: Picture, id: AlertId) -> Bool {
  any _, entry in picture { entry.alert.id == id and entry.standing is not :waiting }
}

// Keeps the held alerts that have expired, and retires those that were replaced.
fn Book.remove_ended(edit self, picture: Picture) {
  spec was = old @roster
  proved require every serial: Serial {
    picture.get(serial)?.alert == @roster.held.get(serial)?.alert
  }

  proved require every _, entry in picture {
    not entry.standing.is_over() or not @roster.kept.has(entry.alert.id)
  }

  proved require every _, gone in picture {
    every _, other in picture {
      if gone.standing.is_over()
          and other.standing is not :replaced
          and gone.alert.id == other.alert.id {
        gone.alert.revision < other.alert.revision
          or (gone.standing is :expired and gone.alert.revision == other.alert.revision)
      }
    }
  }

  claim every serial: Serial {
    @roster.held.get(serial)?.alert
      == if picture.get(serial) is some(entry) and not entry.standing.is_over() {
        entry.alert
      } else {
        none
      }
  }

  claim every id, kept in was.kept { @roster.kept.get(id) == kept }
  claim every serial, entry in picture {
    entry.standing is not :expired
      or @roster.kept.get(entry.alert.id) == Kept { serial, alert: entry.alert }
  }

  claim every id, kept in @roster.kept {
    was.kept.has(id) or picture.get(kept.serial) == Entry { alert: kept.alert, standing: :expired }
  }

  claim @roster.held.size <= was.held.size and @roster.room_used() <= was.room_used()
  claim every _, entry in picture {
    not entry.standing.is_over() or @roster.held.size < was.held.size
  }

  claim every name in @roster.taken_over { was.taken_over.has(name) }
  claim every id, revision in @retired {
    has_passed(old @retired, id, revision) or any _, entry in picture {
      entry.alert.id == id and entry.alert.revision >= revision and entry.standing is :replaced
    }
  }

  for serial, entry in picture {
    invariant if was.is_linked() { @roster.is_linked() }
    invariant @roster.next_serial == was.next_serial
    invariant every other: Serial {
      @roster.held.get(other)?.alert
        == if picture.get(other) is some(done)
            and done.standing.is_over()
            and not _rest.has(other) {
              none
            } else {
              picture.get(other)?.alert
            }
    }

    invariant every other, done in picture {
      if done.standing is :replaced {
        _rest.has(other) or has_passed(@retired, done.alert.id, done.alert.revision)
      } else {
        not has_passed(@retired, done.alert.id, done.alert.revision)
      }
    }

    invariant every id, kept in was.kept {
      @roster.kept.get(id) == kept and not has_passed(@retired, id, kept.alert.revision)
    }

    invariant every other, done in picture {
      _rest.has(other)
        or done.standing is not :expired
        or @roster.kept.get(done.alert.id) == Kept { serial: other, alert: done.alert }
    }

    invariant every id, kept in @roster.kept {
      was.kept.has(id)
        or picture.get(kept.serial) == Entry { alert: kept.alert, standing: :expired }
    }

    invariant @roster.held.size <= was.held.size and @roster.room_used() <= was.room_used()
    invariant every other, done in picture {
      if done.standing.is_over() { _rest.has(other) or @roster.held.size < was.held.size }
    }

    invariant every name in @roster.taken_over { was.taken_over.has(name) }
    invariant every name in was.taken_over {
      @roster.taken_over.has(name) or has_passed(@retired, name.id, name.revision)
    }

    invariant every id, revision in old @retired { has_passed(@retired, id, revision) }
    invariant every id, revision in @retired {
      has_passed(old @retired, id, revision) or any _, done in picture {
        done.alert.id == id and done.alert.revision >= revision and done.standing is :replaced
      }
    }

    if entry.standing is :expired { @roster.keep(serial) }
    if entry.standing is :replaced {
      @retired[entry.alert.id] = max(entry.alert.revision, @retired.get(entry.alert.id) else 0)
      @roster.remove(serial)
    }
  }
}

// Lets go of an expired alert, if the one that was just admitted has taken its room.
pub fn Book.make_room(edit self, limits: Limits) {
  spec was = old @roster
  spec is_needed = was.room_used() > limits.held and not was.kept.is_empty()
  claim identical(@roster.held, was.held)
  claim @roster.room_used() == was.room_used() - if is_needed { 1 } else { 0 }
  claim every id, kept in @roster.kept { was.kept.get(id) == kept }
  claim every name in @roster.taken_over { was.taken_over.has(name) }

  claim every alert: Alert {
    if @roster.stores(alert) {
      was.stores(alert) and @roster.taken_over.has(alert.name()) == was.taken_over.has(alert.name())
    }
  }

  // That makes no difference to what's active, unless the clock is put back.
  claim every now: Moment {
    if was.is_recalled(now) { @roster.is_recalled(now) and @roster.is_like(was, now) }
  }

  claim every _, held in was.held {
    every now: Moment {
      every standing: Standing {
        if was.bears_out(held.alert, standing, now) { @roster.bears_out(held.alert, standing, now) }
      }
    }
  }

  // It's one with the earliest expiry.
  claim every id, gone in was.kept {
    @roster.kept.has(id)
      or (is_needed and every _, kept in was.kept { gone.alert.expires <= kept.alert.expires })
  }

  claim every name: AlertName {
    if @has_seen(name) {
      (old self).has_seen(name) or (old self).keeps_update_of(name)
    }
  }

  if @roster.size() + @roster.kept.size > limits.held and @roster.first_to_expire() is some(id) {
    @let_go(id)
  }

  prove every _, held in was.held {
    @roster.taken_over.has(held.alert.name()) == was.taken_over.has(held.alert.name())
  }

  prove every name: AlertName {
    every now: Moment {
      @roster.has_overtaken(name, now) == was.has_overtaken(name, now)
    }
  }
}

// Retires the expired alert that's kept for that ID, if there is one.
fn Book.let_go(edit self, id: AlertId) {
  if @roster.let_go(id) is some(revision) { @retired[id] = revision }
}

// ## Snapshots

pub type Row =
  | next_serial(Serial)
  | retired(AlertId, Revision)
  | held(Serial, Held)
  | taken_over(AlertName)
  | kept(Kept)

pub Row is Bytes

// The alerts come after what has left, so that each can be checked against that.
pub fn Book.each_row(self, save: fn(take Row)) {
  save(:next_serial(@roster.next_serial))
  for id, revision in @retired { save(:retired(id, revision)) }
  for _, kept in @roster.kept { save(:kept(kept)) }
  for serial, held in @roster.held { save(:held(serial, held)) }
  for name in @roster.taken_over { save(:taken_over(name)) }
}

pub fn Book.restore(edit self, row: Row) {
  match row {
    :next_serial(serial) => @roster = Roster.starting_at(serial)
    :retired(id, revision) => {
      if not @roster.held.is_empty() or not @roster.kept.is_empty() {
        panic("the alerts are saved last")
      }

      @retired[id] = revision
    }
    :held(serial, held) => {
      if held.alert.revision <= @highest_ended(held.alert.id)
          or @roster.any(
            other => other.id == held.alert.id and other.revision == held.alert.revision
          ) {
        panic("a saved alert is held once, and hasn't left")
      }

      @roster.restore(serial, held)
    }
    :kept(kept) => {
      if kept.alert.revision <= @highest_ended(kept.alert.id) or not @roster.held.is_empty() {
        panic("a kept alert hasn't left, and is saved before the held ones")
      }

      @roster.restore_kept(kept)
    }
    :taken_over(name) => @take_over([name])
  }
}

// The highest revision of that ID that's kept or has left, or else -1.
fn Book.highest_ended(self, id: AlertId) -> Int {
  @roster.kept.get(id)?.alert.revision else @retired.get(id) else -1
}

// Older builds didn't save which revisions had taken over. They're the ones that were last seen
// active, after a lower one had left.
pub fn Book.restore_takeover(edit self, serial: Serial, standing: Standing) {
  if standing.is_active()
      and @roster.held.get(serial) is some(held)
      and @retired.has(held.alert.id) {
    @take_over([held.alert.name()])
  }
}
