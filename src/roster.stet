// The alerts that are held, and the rules that say where each one stands. That's worked out from
// the time that's asked about, so an expiry never waits for a timer or for the disk.
must only panic explicitly

part roster/rules, roster/links, roster/kept, roster/takeovers

import bytes { Bytes }
import ./alert { Alert, AlertId, AlertName, Revision }
import ./picture {
  Entry, Picture, Serial, Standing, chain_ends, has_no_gaps, is_stronger_over, is_under_forwarded,
  may_hide,
}

// An alert that's active or waiting, or has ended since the roster was last cleared out.
pub data Held {
  alert: Frozen<Alert>,
  stronger: Set<Serial>,     // Its links, which roster/links.stet explains.
  is_complete: Bool = true,  // Whether it has every link that counts.
}

// An alert that has expired, and comes back with the same serial if the clock is put back. It's out
// of the pictures and isn't compared with the others, so it costs them next to nothing.
pub data Kept { serial: Serial, alert: Frozen<Alert> }

pub type Roster {
  pub readonly held: Map<Serial, Held> = Map(),
  pub readonly next_serial: Serial = 0,

  // The revisions that have replaced a lower one. They count as issued, whatever the clock says.
  pub readonly taken_over: Set<AlertName> = Set(),
  pub readonly kept: Map<AlertId, Kept> = Map(),
}
  claim every serial, _ in @held { serial < @next_serial }
  claim every id, kept in @kept {
    kept.alert.id == id and kept.serial < @next_serial and not @held.has(kept.serial)
  }

  // allow(slow-guard): The book keeps the roster to about `max_held` alerts.
  claim every a, first in @kept {
    every b, second in @kept { a == b or first.serial != second.serial }
  }
  claim every method except [restore, restore_kept, hold, bring_back] { @follows(old self) }

  // This isn't a claim on every value, since reading a snapshot would then have to compare every
  // pair of polygons again.
  claim every method except [restore] {
    if (old self).is_linked() { @is_linked() }
  }

pub Roster is Bytes

// ## Adding and removing

pub fn Roster.new() -> Roster {
  claim result.room_used() == 0 and result.taken_over.is_empty() and result.is_linked()

  Roster {}
}

// An empty roster that has given out the serials below `next_serial`.
pub fn Roster.starting_at(next_serial: Serial) -> Roster {
  claim result.room_used() == 0

  Roster { next_serial }
}

pub fn Roster.size(self) -> Size { @held.size }

pub fn Roster.any(self, test: fn(Alert) -> Bool) -> Bool {
  @held.any((_, held) => test(held.alert))
}

// Whether that revision is held or kept.
pub fn Roster.has(self, name: AlertName) -> Bool {
  @kept.get(name.id)?.alert.revision == name.revision or @any(alert => alert.is_named(name))
}

// Those of the alerts that are held or kept. No other that has been given out can come back.
pub fn Roster.serials(self) -> Set<Serial> {
  claim every serial: Serial {
    result.has(serial) == (@held.has(serial) or any _, kept in @kept { kept.serial == serial })
  }

  Set.of(@held.keys() + @kept.map((_, kept) => kept.serial))
}

pub fn Roster.add(edit self, take alert: Alert) {
  spec added = old @next_serial
  claim not (old @held).has(added) and @held.get(added) is some(held) and held.alert.value == alert
  claim @held.size == old @held.size + 1
  claim every serial: Serial {
    serial == added or @held.get(serial)?.alert == (old @held).get(serial)?.alert
  }

  @next_serial += 1
  @hold(@next_serial - 1, Frozen.of(alert))
}

pub fn Roster.remove(edit self, serial: Serial) {
  claim not @held.has(serial)
  claim @held.size == old @held.size - if (old @held).has(serial) { 1 } else { 0 }
  claim every other: Serial {
    other == serial or @held.get(other)?.alert == (old @held).get(other)?.alert
  }

  if @unhold(serial) is some(alert) { _ = @taken_over.swap_remove(alert.name()) }
}

// Puts back an alert from a snapshot.
pub fn Roster.restore(edit self, serial: Serial, take held: Held) {
  claim every other: Serial {
    @held.get(other)?.alert
      == if other == serial { held.alert } else { (old @held).get(other)?.alert }
  }

  if serial >= @next_serial or @kept.any((_, kept) => kept.serial == serial) {
    panic("a saved serial has been given out, and to just one alert")
  }

  @held[serial] = held
}

pub fn Roster.restore_kept(edit self, take kept: Kept) {
  if kept.serial >= @next_serial
      or @held.has(kept.serial)
      or @kept.any((_, other) => other.serial == kept.serial) {
    panic("a saved serial has been given out, and to just one alert")
  }

  @kept[kept.alert.id] = kept
}

// ## Standing

// If alerts have come back, it takes a call of `link` to get the superseded ones right.
pub fn Roster.picture_at(self, now: Moment) -> Picture {
  claim every serial: Serial { result.get(serial)?.alert == @held.get(serial)?.alert }

  // **Time.** An alert is active exactly from its issue time until its expiry or its update.
  claim every _, entry in result { entry.standing.is_active() == @has_active(entry.alert, now) }
  claim every _, entry in result { @is_right(entry.alert, entry.standing, now) }

  // **Superseding.** An active alert is dropped exactly when one active, stronger alert covers it.
  // For a real alert, that has to be a real one too.
  claim if @is_linked_for(now) {
    every _, entry in result { @bears_out(entry.alert, entry.standing, now) }
  }

  // **No gaps.** That one may be superseded too, but there's always one that isn't.
  claim if @is_linked_for(now) { has_no_gaps(result) }

  current = @current_revisions(now)
  var picture = Picture()
  for serial, held in @held {
    picture[serial] = Entry { alert: held.alert, standing: @standing_of(held, current, now) }
  }

  proof if @is_linked_for(now) { chains_end(self, picture, now) }
  picture
}

pub fn Roster.count_waiting(self, now: Moment) -> Int {
  claim result == @waiting_at(now)

  current = @current_revisions(now)
  @held.count((_, held) => @standing_alone(held.alert, current, now) is :waiting)
}

fn Roster.standing_of(self, held: Held, current: Map<AlertId, Revision>, now: Moment) -> Standing {
  proved require @has_current(current, now), any _, each in @held { identical(each, held) }
  claim @is_right(held.alert, result, now)
  claim if @is_linked() and result is not :shown { @can_judge(held, now) }
  claim if @is_linked() and (result is not :shown or @can_judge(held, now)) {
    @is_fair(held.alert, result, now)
  }

  standing = @standing_alone(held.alert, current, now)
  if standing is not :shown { return standing }

  if @superseder_of(held, current, now) is some(name) { :superseded(name) } else { :shown }
}

// For each ID, the highest held revision that counts as issued.
fn Roster.current_revisions(self, now: Moment) -> Map<AlertId, Revision> {
  claim @has_current(result, now)

  var current = Map<AlertId, Revision>()
  for _, held in @held {
    if @counts_as_issued(held.alert, now) {
      current[held.alert.id] = max(held.alert.revision, current.get(held.alert.id) else 0)
    }
  }

  current
}

// Where an alert would stand if there were no stronger ones.
fn Roster.standing_alone(
  self,
  alert: Alert,
  current: Map<AlertId, Revision>,
  now: Moment,
) -> Standing {
  if current.get(alert.id) is some(revision) and revision > alert.revision { return :replaced }
  if not @counts_as_issued(alert, now) { return :waiting }
  if alert.has_expired(now) { :expired } else { :shown }
}

proof fn chains_end(roster: Roster, picture: Picture, now: Moment) {
  require every serial: Serial { picture.get(serial)?.alert == roster.held.get(serial)?.alert }
  require every _, entry in picture { roster.bears_out(entry.alert, entry.standing, now) }
  claim has_no_gaps(picture)

  prove every serial, held in roster.held {
    picture.get(serial) is some(entry)
      and entry.alert == held.alert
      and entry.standing.is_active() == roster.has_active(held.alert, now)
  }

  prove every _, entry in picture {
    if entry.standing is :superseded(_) { is_under_forwarded(picture, entry.alert) }
  } by {
    chain_ends(picture, entry.alert)
  }
}
