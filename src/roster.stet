// The alerts that are held, and the rules that say where each one stands. That's worked out from
// the time that's asked about, so an expiry never waits for a timer or for the disk.
must only panic explicitly

import bytes { Bytes }
import ./alert { Alert, AlertId, AlertName, Revision }
import ./plane

// Numbers the alerts in the order that they were added. None is used twice.
pub type Serial = Int

pub type Standing =
  | waiting                    // Its issue time hasn't come.
  | shown                      // It's active, and displays show it.
  | superseded(by: AlertName)  // It's active, but so is a stronger alert that may hide it.
  | replaced                   // A higher revision has taken over.
  | expired

pub fn Standing.is_active(self) -> Bool { self is :shown | :superseded(_) }

// Whether the alert can't be active again, unless the clock is put back.
pub fn Standing.is_over(self) -> Bool { self is :replaced | :expired }

// An expired alert that's then replaced is no more over than it was.
pub fn Standing.is_news_after(self, was: Standing) -> Bool {
  self != was and not (@is_over() and was.is_over())
}

pub data Entry { alert: Frozen<Alert>, standing: Standing }

// Where every held alert stands at one time.
pub type Picture = Map<Serial, Entry>

// `stronger` has held alerts that overshadow this one. Comparing polygons is the slow part, so it's
// done once for each pair, when the later one arrives. But the clock can bring back 2,000 at once,
// which is too many pairs. Those are left for `link`, which compares no more than it has to.
pub data Held {
  alert: Frozen<Alert>,
  stronger: Set<Serial>,
  is_complete: Bool = true,  // Whether `stronger` has all that may hide this one.
}

// An alert that has expired, and comes back with the same serial if the clock is put back. It's out
// of the pictures and isn't compared with the others, so it costs them next to nothing.
pub data Kept { serial: Serial, alert: Frozen<Alert> }

pub type Roster {
  pub readonly held: Map<Serial, Held> = Map(),
  pub readonly next_serial: Serial = 0,

  // The revisions that have replaced a lower one. They count as issued, whatever the clock says.
  pub readonly taken_over: Set<AlertName> = Set(),
  pub readonly kept: Map<AlertId, Kept> = Map(),
}
  claim every serial, _ in @held { serial < @next_serial }
  claim every id, kept in @kept {
    kept.alert.id == id and kept.serial < @next_serial and not @held.has(kept.serial)
  }

  // allow(slow-guard): The book keeps the roster to about `max_held` alerts.
  claim every a, first in @kept {
    every b, second in @kept { a == b or first.serial != second.serial }
  }
  claim every method except [restore, restore_kept, hold, bring_back] { @follows(old self) }

  // This isn't a claim on every value, since reading a snapshot would then have to compare every
  // pair of polygons again.
  claim every method except [restore] {
    if (old self).is_linked() { @is_linked() }
  }

pub Roster is Bytes
pub Standing is Bytes

// ## The rules, for the claims

pub spec fn Roster.has_issued(self, alert: Alert, now: Moment) -> Bool {
  alert.issued <= now or @taken_over.has(AlertName { id: alert.id, revision: alert.revision })
}

pub spec fn Roster.have_issued(self, names: [AlertName], now: Moment) -> Bool {
  every alert: Alert {
    if @stores(alert) and names.has(alert.name()) { @has_issued(alert, now) }
  }
}

pub spec fn has_run_out(alert: Alert, now: Moment) -> Bool {
  alert.expires <= now or alert.expires <= alert.issued
}

// The spec's rule on time, and that no higher revision has taken over.
pub spec fn Roster.has_active(self, alert: Alert, now: Moment) -> Bool {
  @has_issued(alert, now) and not has_run_out(alert, now) and not @has_update_of(alert, now)
}

pub spec fn Roster.has_update_of(self, alert: Alert, now: Moment) -> Bool {
  @has_overtaken(AlertName { id: alert.id, revision: alert.revision }, now)
}

pub spec fn Roster.has_overtaken(self, name: AlertName, now: Moment) -> Bool {
  any _, other in @held { @takes_over(other.alert, name, now) }
}

// The same, for a higher revision that's kept. No alert that's held or kept has one.
pub spec fn Roster.has_ousted(self, name: AlertName, now: Moment) -> Bool {
  @kept.get(name.id) is some(kept) and @takes_over(kept.alert, name, now)
}

pub spec fn Roster.takes_over(self, update: Alert, name: AlertName, now: Moment) -> Bool {
  update.id == name.id and update.revision > name.revision and @has_issued(update, now)
}

// Whether the alert is held or kept.
pub spec fn Roster.stores(self, alert: Alert) -> Bool {
  (any _, held in @held { held.alert.value == alert })
    or (@kept.get(alert.id) is some(kept) and kept.alert.value == alert)
}

// Whether the alert is held or kept, and is active whenever the clock says that time.
pub spec fn Roster.warns_of(self, alert: Alert, now: Moment) -> Bool {
  @stores(alert) and @has_active(alert, now)
}

// Whether the same alerts are active in both, at `now` and at every later time.
pub spec fn Roster.is_like(self, other: Roster, now: Moment) -> Bool {
  every later: Moment {
    every alert: Alert {
      later < now or @warns_of(alert, later) == other.warns_of(alert, later)
    }
  }
}

// Like `warns_of`, once `added` is held too.
pub spec fn Roster.would_warn_of(self, alert: Alert, now: Moment, added: Alert) -> Bool {
  (@warns_of(alert, now)
      or (alert == added and @has_active(alert, now) and not @has_ousted(alert.name(), now)))
    and not @takes_over(added, AlertName { id: alert.id, revision: alert.revision }, now)
}

// Whether the alert has expired or been replaced.
pub spec fn Roster.is_done_with(self, alert: Alert, now: Moment) -> Bool {
  @has_ended(alert, now) or @has_update_of(alert, now)
}

pub spec fn Roster.has_ended(self, alert: Alert, now: Moment) -> Bool {
  @has_issued(alert, now) and has_run_out(alert, now)
}

// Whether every alert that's active or waiting at that time is held, and isn't just kept.
pub spec fn Roster.is_recalled(self, now: Moment) -> Bool {
  every _, kept in @kept { @has_ended(kept.alert, now) }
}

pub spec fn Roster.waiting_at(self, now: Moment) -> Int {
  @held.count((_, held) => not @has_issued(held.alert, now) and not @has_update_of(held.alert, now))
}

pub spec fn Roster.room_used(self) -> Int { @held.size + @kept.size }

spec fn is_stronger_over(strong: Alert, weak: Alert) -> Bool {
  strong.priority > weak.priority
    and strong.hazard == weak.hazard
    and plane.lies_within(weak.area.corners, strong.area.corners)
}

pub spec fn may_hide(strong: Alert, weak: Alert) -> Bool {
  is_stronger_over(strong, weak) and (weak.is_drill() or not strong.is_drill())
}

// Whether each superseded alert has a stronger one over all of it that's itself forwarded.
pub spec fn has_no_gaps(picture: Picture) -> Bool {
  every _, entry in picture {
    if entry.standing is :superseded(_) { is_under_forwarded(picture, entry.alert) }
  }
}

spec fn is_under_forwarded(picture: Picture, alert: Alert) -> Bool {
  any _, other in picture { other.standing is :shown and may_hide(other.alert, alert) }
}

// Whether no serial that was given out has come back or gone to another alert. A display knows its
// alerts by their serials, so it wouldn't be told of one that took the place of another.
pub spec fn Roster.follows(self, earlier: Roster) -> Bool {
  @next_serial >= earlier.next_serial
    and (every serial, held in @held { earlier.allows(serial, held.alert) })
    and every _, kept in @kept { earlier.allows(kept.serial, kept.alert) }
}

// Whether the serial is that alert's, or hasn't been given out.
spec fn Roster.allows(self, serial: Serial, alert: Frozen<Alert>) -> Bool {
  serial >= @next_serial
    or @held.get(serial)?.alert == alert
    or (@kept.get(alert.id) is some(kept) and kept.serial == serial and kept.alert == alert)
}

// Whether every `stronger` is right.
pub spec fn Roster.is_linked(self) -> Bool {
  every _, weak in @held { @has_links_of(weak) }
}

spec fn Roster.has_links_of(self, weak: Held) -> Bool {
  every serial: Serial {
    if weak.stronger.has(serial) {
      @held.get(serial) is some(strong) and is_stronger_over(strong.alert, weak.alert)
    } else {
      not (weak.is_complete
        and @held.get(serial) is some(strong)
        and may_hide(strong.alert, weak.alert))
    }
  }
}

// Whether the links are right, and are enough to tell which alerts are superseded at that time.
pub spec fn Roster.is_linked_for(self, now: Moment) -> Bool {
  @is_linked() and every _, weak in @held { @can_judge(weak, now) }
}

spec fn Roster.can_judge(self, weak: Held, now: Moment) -> Bool {
  weak.is_complete or not @has_active(weak.alert, now) or any serial in weak.stronger {
    @held.get(serial) is some(strong)
      and @has_active(strong.alert, now)
      and may_hide(strong.alert, weak.alert)
  }
}

// Whether no two of the alerts that are held or kept have the same ID and revision.
pub spec fn Roster.has_distinct_names(self) -> Bool {
  every a: Alert {
    every b: Alert {
      if @stores(a) and @stores(b) and a.id == b.id and a.revision == b.revision { a == b }
    }
  }
}

// Whether the picture has just the held alerts, and is right about their times and revisions.
pub spec fn Roster.is_in(self, picture: Picture, now: Moment) -> Bool {
  (every serial: Serial { picture.get(serial)?.alert == @held.get(serial)?.alert })
    and every _, entry in picture { @is_right(entry.alert, entry.standing, now) }
}

// Whether `standing` is the truth about an alert at that time.
pub spec fn Roster.bears_out(self, alert: Alert, standing: Standing, now: Moment) -> Bool {
  opaque

  @is_right(alert, standing, now) and @is_fair(alert, standing, now)
}

spec fn Roster.is_right(self, alert: Alert, standing: Standing, now: Moment) -> Bool {
  match standing {
    :waiting => not @has_issued(alert, now) and not @has_update_of(alert, now)
    :replaced => @has_update_of(alert, now)
    :expired =>
      @has_issued(alert, now) and has_run_out(alert, now) and not @has_update_of(alert, now)
    :shown | :superseded(_) => @has_active(alert, now)
  }
}

spec fn Roster.is_fair(self, alert: Alert, standing: Standing, now: Moment) -> Bool {
  match standing {
    :superseded(by) => any _, other in @held {
      other.alert.name() == by and @has_active(other.alert, now) and may_hide(other.alert, alert)
    }
    :shown => every _, other in @held {
      not (@has_active(other.alert, now) and may_hide(other.alert, alert))
    }
    :waiting | :replaced | :expired => true
  }
}

spec fn Roster.has_current(self, current: Map<AlertId, Revision>, now: Moment) -> Bool {
  (every _, held in @held {
    if @has_issued(held.alert, now) {
      current.get(held.alert.id) is some(revision) and revision >= held.alert.revision
    }
  })
    and (every id, revision in current {
      any _, held in @held {
        held.alert.id == id and held.alert.revision == revision and @has_issued(held.alert, now)
      }
    })
}

// ## Adding and removing

pub fn Roster.new() -> Roster {
  claim result.room_used() == 0 and result.taken_over.is_empty() and result.is_linked()

  Roster {}
}

// An empty roster that has given out the serials below `next_serial`.
pub fn Roster.starting_at(next_serial: Serial) -> Roster {
  claim result.room_used() == 0

  Roster { next_serial }
}

pub fn Roster.size(self) -> Size { @held.size }

pub fn Roster.any(self, test: fn(Alert) -> Bool) -> Bool {
  @held.any((_, held) => test(held.alert))
}

// Whether that revision is held or kept.
pub fn Roster.has(self, name: AlertName) -> Bool {
  @kept.get(name.id)?.alert.revision == name.revision or @any(alert => alert.is_named(name))
}

// Those of the alerts that are held or kept. No other that has been given out can come back.
pub fn Roster.serials(self) -> Set<Serial> {
  claim every serial: Serial {
    result.has(serial) == (@held.has(serial) or any _, kept in @kept { kept.serial == serial })
  }

  Set.of(@held.keys() + @kept.map((_, kept) => kept.serial))
}

pub fn Roster.add(edit self, take alert: Alert) {
  spec added = old @next_serial
  claim not (old @held).has(added) and @held.get(added) is some(held) and held.alert.value == alert
  claim @held.size == old @held.size + 1
  claim every serial: Serial {
    serial == added or @held.get(serial)?.alert == (old @held).get(serial)?.alert
  }

  @next_serial += 1
  @hold(@next_serial - 1, Frozen.of(alert))
}

// Compares the alert with each held one, and holds it under that serial.
fn Roster.hold(edit self, added: Serial, take alert: Frozen<Alert>) {
  proved require added < @next_serial, not @held.has(added)
  proved require every _, kept in @kept { kept.serial != added }
  claim @held.size == old @held.size + 1
  claim every serial: Serial {
    @held.get(serial)?.alert == if serial == added { alert } else { (old @held).get(serial)?.alert }
  }

  var stronger = Set<Serial>()
  for serial, edit held in @held {
    invariant every other: Serial {
      stronger.has(other)
        == ((old @held).get(other) is some(strong)
          and not _rest.has(other)
          and is_stronger_over(strong.alert, alert))
    }

    invariant every other: Serial { @held.get(other)?.alert == (old @held).get(other)?.alert }
    invariant every weak_serial, weak in @held {
      every other: Serial {
        weak.stronger.has(other)
          == ((old @held)[weak_serial].stronger.has(other)
            or (other == added
              and not _rest.has(weak_serial)
              and is_stronger_over(alert, weak.alert)))
      }
    }

    if held.alert.overshadows(alert) { _ = stronger.add(serial) }
    if alert.overshadows(held.alert) { _ = held.stronger.add(added) }
  }

  @held[added] = Held { alert, stronger }
}

pub fn Roster.remove(edit self, serial: Serial) {
  claim not @held.has(serial)
  claim @held.size == old @held.size - if (old @held).has(serial) { 1 } else { 0 }
  claim every other: Serial {
    other == serial or @held.get(other)?.alert == (old @held).get(other)?.alert
  }

  if @unhold(serial) is some(alert) { _ = @taken_over.swap_remove(alert.name()) }
}

fn Roster.unhold(edit self, serial: Serial) -> Frozen<Alert>? {
  claim result == (old @held).get(serial)?.alert and not @held.has(serial)
  claim @held.size == old @held.size - if (old @held).has(serial) { 1 } else { 0 }
  claim every other: Serial {
    other == serial or @held.get(other)?.alert == (old @held).get(other)?.alert
  }

  gone = @held.swap_remove(serial)
  for _, edit held in @held { _ = held.stronger.swap_remove(serial) }
  gone?.alert
}

// Puts back an alert from a snapshot.
pub fn Roster.restore(edit self, serial: Serial, take held: Held) {
  claim every other: Serial {
    @held.get(other)?.alert
      == if other == serial { held.alert } else { (old @held).get(other)?.alert }
  }

  if serial >= @next_serial or @kept.any((_, kept) => kept.serial == serial) {
    panic("a saved serial has been given out, and to just one alert")
  }

  @held[serial] = held
}

pub fn Roster.restore_kept(edit self, take kept: Kept) {
  if kept.serial >= @next_serial
      or @held.has(kept.serial)
      or @kept.any((_, other) => other.serial == kept.serial) {
    panic("a saved serial has been given out, and to just one alert")
  }

  @kept[kept.alert.id] = kept
}

// ## Keeping expired alerts

// Moves a held alert to `kept`, which mustn't have one for its ID yet.
pub fn Roster.keep(edit self, serial: Serial) {
  alert = @unhold(serial) else return
  @kept[alert.id] = Kept { serial, alert }
}

// Stops keeping that ID's expired alert, and returns its revision.
pub fn Roster.let_go(edit self, id: AlertId) -> Revision? {
  gone = try @kept.swap_remove(id)
  _ = @taken_over.swap_remove(gone.alert.name())
  gone.alert.revision
}

// The kept alert with the earliest expiry. Of several, it's the first to have arrived.
pub fn Roster.first_to_expire(self) -> AlertId? {
  claim (result is none) == @kept.is_empty()
  claim if result is some(id) {
    @kept.get(id) is some(first)
      and every _, kept in @kept { first.alert.expires <= kept.alert.expires }
  }

  var first: read Kept? = none
  for _, kept in @kept {
    invariant if first is some(best) { @kept.get(best.alert.id) == best }
    invariant every id, done in @kept {
      _rest.has(id) or (first is some(best) and best.alert.expires <= done.alert.expires)
    }

    if first is some(best)
        and (best.alert.expires, best.serial) < (kept.alert.expires, kept.serial) {
      continue
    }

    first = kept
  }

  first?.alert.id
}

// Whether the clock has been put back to before a kept alert was over.
fn Roster.is_due_back(self, alert: Alert, now: Moment) -> Bool {
  not (alert.has_expired(now) and @counts_as_issued(alert, now))
}

// Holds the kept alerts again if they're not over at `now`.
pub fn Roster.recall(edit self, now: Moment) {
  spec was = old self
  claim if was.is_recalled(now) { identical(self, was) }
  claim @room_used() == was.room_used()
  claim every id, kept in @kept { was.kept.get(id) == kept and was.has_ended(kept.alert, now) }
  claim every id, kept in was.kept { @kept.has(id) or @held.get(kept.serial)?.alert == kept.alert }
  claim every serial, held in was.held { @held.get(serial)?.alert == held.alert }
  claim every serial, held in @held {
    was.held.has(serial)
      or (not @kept.has(held.alert.id)
        and was.kept.get(held.alert.id) == Kept { serial, alert: held.alert })
  }

  var due = List<AlertId>()
  for id, kept in @kept {
    invariant every other in due {
      @kept.get(other) is some(done) and not @has_ended(done.alert, now)
    }

    invariant every other, done in @kept {
      _rest.has(other) or @has_ended(done.alert, now) or due.has(other)
    }

    if @is_due_back(kept.alert, now) { due.push(id) }
  }

  prove if was.is_recalled(now) { due.is_empty() } by { prove due.is_empty() or due.has(due[0]) }
  for at, id in due {
    invariant if was.is_linked() { @is_linked() }
    invariant if at == 0 { identical(self, was) }
    invariant @room_used() == was.room_used()
    invariant every other, kept in @kept {
      was.kept.get(other) == kept and not due[..at].has(other)
    }

    invariant every other, kept in was.kept {
      @kept.has(other) or @held.get(kept.serial)?.alert == kept.alert
    }

    invariant every serial, held in was.held { @held.get(serial)?.alert == held.alert }
    invariant every serial, held in @held {
      was.held.has(serial)
        or (not @kept.has(held.alert.id)
          and was.kept.get(held.alert.id) == Kept { serial, alert: held.alert })
    }

    if @kept.swap_remove(id) is some(kept) { @bring_back(kept.serial, kept.alert) }
  }
}

// Like `hold`, but it leaves the links to `link`.
fn Roster.bring_back(edit self, added: Serial, take alert: Frozen<Alert>) {
  proved require added < @next_serial, not @held.has(added)
  proved require every _, kept in @kept { kept.serial != added }
  claim @held.size == old @held.size + 1
  claim every serial: Serial {
    @held.get(serial)?.alert == if serial == added { alert } else { (old @held).get(serial)?.alert }
  }

  for _, edit held in @held {
    invariant every serial: Serial { @held.get(serial)?.alert == (old @held).get(serial)?.alert }
    invariant every serial, weak in @held {
      was = (old @held)[serial]
      identical(weak.stronger, was.stronger)
        and weak.is_complete
          == (was.is_complete and (_rest.has(serial) or not may_hide(alert, weak.alert)))
    }

    if held.is_complete and alert.supersedes(held.alert) { held.is_complete = false }
  }

  @held[added] = Held { alert, stronger: Set(), is_complete: false }
}

// Compares alerts that came back, until it's known which are superseded at `now`. Those that aren't
// active can wait, and one that's superseded needs only one link.
pub fn Roster.link(edit self, now: Moment) {
  spec was = old self
  claim if was.is_linked() { @is_linked_for(now) }
  claim every serial: Serial { @held.get(serial)?.alert == was.held.get(serial)?.alert }
  claim @held.size == was.held.size

  if @held.all((_, held) => held.is_complete) { return }

  in_doubt = @in_doubt(now)
  if in_doubt.is_empty() { return }

  rivals = @rivals(now)
  for serial, edit weak in @held {
    invariant every other: Serial { @held.get(other)?.alert == was.held.get(other)?.alert }
    invariant every other, held in @held {
      if _rest.has(other) {
        identical(held, was.held[other])
      } else {
        not was.is_linked() or (was.has_links_of(held) and was.can_judge(held, now))
      }
    }

    if not in_doubt.has(serial) { continue }

    weak.compare_with(rivals)
    prove every other, strong in was.held {
      if weak.is_complete and may_hide(strong.alert, weak.alert) { weak.stronger.has(other) }
    }

    prove not was.is_linked() or (was.has_links_of(weak) and was.can_judge(weak, now))
  }

  proof if was.is_linked() { same_alerts_same_links(was, self, now) }
}

// The alerts that seem to be shown, but may only lack a link.
fn Roster.in_doubt(self, now: Moment) -> Set<Serial> {
  claim every serial, weak in @held {
    if result.has(serial) {
      not weak.is_complete
    } else {
      not @is_linked() or @can_judge(weak, now)
    }
  }

  current = @current_revisions(now)
  var serials = Set<Serial>()
  for serial, weak in @held {
    if not weak.is_complete and @standing_of(weak, current, now) is :shown { serials.add(serial) }
  }

  serials
}

data Rival { serial: Serial, alert: Frozen<Alert>, is_active: Bool }

// The held alerts, with the active ones first. A link to the last to expire will last the longest.
fn Roster.rivals(self, now: Moment) -> List<Rival> {
  claim every rival in result {
    @held.get(rival.serial)?.alert == rival.alert
      and rival.is_active == @has_active(rival.alert, now)
  }

  claim every serial, _ in @held {
    any rival in result { rival.serial == serial }
  }

  current = @current_revisions(now)
  var rivals = List<Rival>()
  for serial, held in @held {
    invariant every rival in rivals {
      @held.get(rival.serial)?.alert == rival.alert
        and rival.is_active == @has_active(rival.alert, now)
    }

    invariant every other, _ in @held {
      _rest.has(other) or any rival in rivals { rival.serial == other }
    }

    is_active = @standing_alone(held.alert, current, now) is :shown
    rivals.push(Rival { serial, alert: held.alert, is_active })
  }

  rivals.sort_by(rival => (not rival.is_active, now - rival.alert.expires))
  rivals
}

// It stops at the first active one that supersedes this one.
fn Held.compare_with(edit self, rivals: [Rival]) {
  proved require not @is_complete
  claim @alert == old @alert
  claim every serial in @stronger {
    (old @stronger).has(serial)
      or any rival in rivals { rival.serial == serial and may_hide(rival.alert, @alert) }
  }

  claim if @is_complete {
    every rival in rivals {
      @stronger.has(rival.serial) or not may_hide(rival.alert, @alert)
    }
  } else {
    any rival in rivals {
      rival.is_active and @stronger.has(rival.serial) and may_hide(rival.alert, @alert)
    }
  }

  for rival in rivals {
    if not @stronger.has(rival.serial) and rival.alert.supersedes(@alert) {
      @stronger.add(rival.serial)
      if rival.is_active { return }
    }
  }

  @is_complete = true
}

proof fn same_alerts_same_links(was: Roster, roster: Roster, now: Moment) {
  require every serial: Serial {
    roster.held.get(serial)?.alert == was.held.get(serial)?.alert
  }

  require identical(roster.taken_over, was.taken_over)
  require every _, held in roster.held { was.has_links_of(held) and was.can_judge(held, now) }
  claim roster.is_linked_for(now)

  prove every name: AlertName {
    roster.has_overtaken(name, now) == was.has_overtaken(name, now)
  }
}

// ## Taking over

fn Roster.counts_as_issued(self, alert: Alert, now: Moment) -> Bool {
  alert.issued <= now or @taken_over.has(alert.name())
}

// The higher revisions that have taken over from `alert`. One does that even if it has already
// expired, which is how an alert is canceled.
pub fn Roster.updates_of(self, alert: Alert, now: Moment) -> List<AlertName> {
  claim every name: AlertName {
    result.has(name)
      == (name.id == alert.id
        and name.revision > alert.revision
        and (@kept.get(name.id)?.alert.revision == name.revision
          or any _, held in @held { held.alert.is_named(name) and @has_issued(held.alert, now) }))
  }

  var names = List<AlertName>()
  for _, held in @held {
    invariant every name in names {
      name.id == alert.id
        and name.revision > alert.revision
        and any _, done in @held { done.alert.is_named(name) and @has_issued(done.alert, now) }
    }

    invariant every serial, done in @held {
      if not _rest.has(serial) and @takes_over(done.alert, alert.name(), now) {
        names.has(done.alert.name())
      }
    }

    if held.alert.is_update_of(alert) and @counts_as_issued(held.alert, now) {
      names.push(held.alert.name())
    }
  }

  if @kept.get(alert.id) is some(kept) and kept.alert.revision > alert.revision {
    names.push(kept.alert.name())
  }

  names
}

spec fn is_replaced_in(picture: Picture, id: AlertId) -> Bool {
  any _, entry in picture { entry.alert.id == id and entry.standing is :replaced }
}

pub spec fn Roster.is_taking_over(
  self,
  name: AlertName,
  picture: Picture,
  retired: Map<AlertId, Revision>,
) -> Bool {
  not @taken_over.has(name)
    and (@kept.has(name.id) or retired.has(name.id) or is_replaced_in(picture, name.id))
    and any _, entry in picture {
      entry.alert.is_named(name) and entry.standing is not :waiting | :replaced
    }
}

// The revisions that are taking over in `picture`, from a lower one that's held, kept or `retired`.
pub fn Roster.takeovers_in(
  self,
  picture: Picture,
  retired: Map<AlertId, Revision>,
) -> List<AlertName> {
  claim every name: AlertName { result.has(name) == @is_taking_over(name, picture, retired) }

  var replaced = Set<AlertId>(), names = List<AlertName>()
  for _, entry in picture {
    invariant every id in replaced { is_replaced_in(picture, id) }
    invariant every serial, done in picture {
      _rest.has(serial) or done.standing is not :replaced or replaced.has(done.alert.id)
    }

    if entry.standing is :replaced { _ = replaced.add(entry.alert.id) }
  }

  for _, entry in picture {
    invariant every name in names { @is_taking_over(name, picture, retired) }
    invariant every serial, done in picture {
      if not _rest.has(serial)
          and done.standing is not :waiting | :replaced
          and @is_taking_over(done.alert.name(), picture, retired) {
        names.has(done.alert.name())
      }
    }

    id = entry.alert.id
    if entry.standing is not :waiting | :replaced
        and (replaced.has(id) or @kept.has(id) or retired.has(id))
        and not @taken_over.has(entry.alert.name()) {
      names.push(entry.alert.name())
    }
  }

  names
}

// Has that revision count as issued from now on. Returns false if it already did, or has left.
pub fn Roster.take_over(edit self, name: AlertName) -> Bool { @has(name) and @taken_over.add(name) }

// ## Standing

// If alerts have come back, it takes a call of `link` to get the superseded ones right.
pub fn Roster.picture_at(self, now: Moment) -> Picture {
  claim every serial: Serial { result.get(serial)?.alert == @held.get(serial)?.alert }

  // **Time.** An alert is active exactly from its issue time until its expiry or its update.
  claim every _, entry in result { entry.standing.is_active() == @has_active(entry.alert, now) }
  claim every _, entry in result { @is_right(entry.alert, entry.standing, now) }
  claim every _, entry in result { entry.standing.is_over() == @is_done_with(entry.alert, now) }

  // **Superseding.** An active alert is dropped exactly when one active, stronger alert covers it.
  // For a real alert, that has to be a real one too.
  claim if @is_linked_for(now) {
    every _, entry in result { @bears_out(entry.alert, entry.standing, now) }
  }

  // **No gaps.** That one may be superseded too, but there's always one that isn't.
  claim if @is_linked_for(now) { has_no_gaps(result) }

  current = @current_revisions(now)
  var picture = Picture()
  for serial, held in @held {
    picture[serial] = Entry { alert: held.alert, standing: @standing_of(held, current, now) }
  }

  proof if @is_linked_for(now) { chains_end(self, picture, now) }
  picture
}

pub fn Roster.count_waiting(self, now: Moment) -> Int {
  claim result == @waiting_at(now)

  current = @current_revisions(now)
  @held.count((_, held) => @standing_alone(held.alert, current, now) is :waiting)
}

fn Roster.standing_of(self, held: Held, current: Map<AlertId, Revision>, now: Moment) -> Standing {
  proved require @has_current(current, now), any _, each in @held { identical(each, held) }
  claim @is_right(held.alert, result, now)
  claim if @is_linked() and result is not :shown { @can_judge(held, now) }
  claim if @is_linked() and (result is not :shown or @can_judge(held, now)) {
    @is_fair(held.alert, result, now)
  }

  standing = @standing_alone(held.alert, current, now)
  if standing is not :shown { return standing }

  for serial in held.stronger {
    other = @held.get(serial) else panic("an alert that leaves is taken out of `stronger`")
    if held.alert.gives_way_to(other.alert)
        and @standing_alone(other.alert, current, now) is :shown {
      return :superseded(other.alert.name())
    }
  }

  :shown
}

// For each ID, the highest held revision that counts as issued.
fn Roster.current_revisions(self, now: Moment) -> Map<AlertId, Revision> {
  claim @has_current(result, now)

  var current = Map<AlertId, Revision>()
  for _, held in @held {
    if @counts_as_issued(held.alert, now) {
      current[held.alert.id] = max(held.alert.revision, current.get(held.alert.id) else 0)
    }
  }

  current
}

// Where an alert would stand if there were no stronger ones.
fn Roster.standing_alone(
  self,
  alert: Alert,
  current: Map<AlertId, Revision>,
  now: Moment,
) -> Standing {
  if current.get(alert.id) is some(revision) and revision > alert.revision { return :replaced }
  if not @counts_as_issued(alert, now) { return :waiting }
  if alert.has_expired(now) { :expired } else { :shown }
}

// The first time after `now` at which an alert is issued or expires.
pub fn next_change(picture: Picture, now: Moment) -> Moment? {
  // **Exact expiries.** A sleep until then passes over no issue time and no expiry.
  claim every _, entry in picture {
    is_in_time(result, entry.alert.issued, now) and is_in_time(result, entry.alert.expires, now)
  }

  claim if result is some(next) { next > now }

  var times = List<Moment>()
  for _, entry in picture {
    invariant every serial, done in picture {
      _rest.has(serial) or (times.has(done.alert.issued) and times.has(done.alert.expires))
    }

    times.extend([entry.alert.issued, entry.alert.expires])
  }

  times.filter(time => time > now).min()
}

spec fn is_in_time(wake_at: Moment?, due: Moment, now: Moment) -> Bool {
  due <= now or (wake_at is some(time) and time <= due)
}

// ## Why there are no gaps

spec fn is_under_active(picture: Picture, alert: Alert) -> Bool {
  any _, other in picture { other.standing.is_active() and may_hide(other.alert, alert) }
}

proof fn chains_end(roster: Roster, picture: Picture, now: Moment) {
  require every serial: Serial { picture.get(serial)?.alert == roster.held.get(serial)?.alert }
  require every _, entry in picture { roster.bears_out(entry.alert, entry.standing, now) }
  claim has_no_gaps(picture)

  prove every serial, held in roster.held {
    picture.get(serial) is some(entry)
      and entry.alert == held.alert
      and entry.standing.is_active() == roster.has_active(held.alert, now)
  }

  prove every _, entry in picture {
    if entry.standing is :superseded(_) { is_under_forwarded(picture, entry.alert) }
  } by {
    chain_ends(picture, entry.alert)
  }
}

// Each alert in a chain is stronger than the last, and has all of its area.
proof fn chain_ends(picture: Picture, alert: Alert) {
  require every _, entry in picture {
    entry.standing is not :superseded(_) or is_under_active(picture, entry.alert)
  }

  require is_under_active(picture, alert)
  decreases Int.max_value() - alert.priority
  claim is_under_forwarded(picture, alert)

  prove every _, other in picture {
    if other.standing is :superseded(_) and may_hide(other.alert, alert) {
      is_under_forwarded(picture, alert)
    }
  } by {
    chain_ends(picture, other.alert)
  }
}
