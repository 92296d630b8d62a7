// Comparing polygons is slow, so the roster remembers what it has found, and saves that. A *link*,
// in `Held.stronger`, says just one thing: that another held alert overshadows this one. That's so
// whatever the time, and even for a drill over a real alert, as older builds saved it too.
//
// A link *counts* if the weaker alert gives way to the stronger, and it supersedes the weaker one
// while both are active. `link_to` makes every link, and `superseder_of` draws that conclusion.
//
// A new alert is linked with all the others at once. But the clock can bring back 2,000, which is
// too many pairs. Those are left incomplete, and `link` looks for no more links than it has to.
part of roster

// ## The rules, for the claims

// Whether every `stronger` is right.
pub spec fn Roster.is_linked(self) -> Bool {
  every _, weak in @held { @has_links_of(weak) }
}

spec fn Roster.has_links_of(self, weak: Held) -> Bool {
  every serial: Serial {
    if weak.stronger.has(serial) {
      @held.get(serial) is some(strong) and is_stronger_over(strong.alert, weak.alert)
    } else {
      not (weak.is_complete
        and @held.get(serial) is some(strong)
        and may_hide(strong.alert, weak.alert))
    }
  }
}

// Whether the links are right, and are enough to tell which alerts are superseded at that time.
pub spec fn Roster.is_linked_for(self, now: Moment) -> Bool {
  @is_linked() and every _, weak in @held { @can_judge(weak, now) }
}

spec fn Roster.can_judge(self, weak: Held, now: Moment) -> Bool {
  weak.is_complete or not @has_active(weak.alert, now) or any serial in weak.stronger {
    @held.get(serial) is some(strong)
      and @has_active(strong.alert, now)
      and may_hide(strong.alert, weak.alert)
  }
}

// Whether a link to that serial would count, and be to an active alert.
spec fn Roster.may_supersede(self, serial: Serial, weak: Held, now: Moment) -> Bool {
  @held.get(serial) is some(strong)
    and @has_active(strong.alert, now)
    and (weak.alert.is_drill() or not strong.alert.is_drill())
}

// ## Making and using a link

// Returns whether `other`, which has that serial, overshadows this one.
fn Held.link_to(edit self, serial: Serial, other: Alert) -> Bool {
  claim result == is_stronger_over(other, @alert)
  claim every linked: Serial {
    @stronger.has(linked) == ((old @stronger).has(linked) or (result and linked == serial))
  }

  is_overshadowed = other.overshadows(@alert)
  if is_overshadowed { @stronger.add(serial) }
  is_overshadowed
}

// The first active alert to which `weak` has a link that counts.
fn Roster.superseder_of(
  self,
  weak: Held,
  current: Map<AlertId, Revision>,
  now: Moment,
) -> AlertName? {
  proved require @has_current(current, now)
  claim if result is some(name) {
    any serial in weak.stronger {
      @may_supersede(serial, weak, now) and @held[serial].alert.name() == name
    }
  } else {
    every serial in weak.stronger { not @may_supersede(serial, weak, now) }
  }

  for serial in weak.stronger {
    strong = @held.get(serial) else panic("an alert that leaves is taken out of `stronger`")
    if weak.alert.gives_way_to(strong.alert)
        and @standing_alone(strong.alert, current, now) is :shown {
      return strong.alert.name()
    }
  }

  none
}

// ## As alerts come and go

// Compares the alert with each held one, and holds it under that serial.
fn Roster.hold(edit self, added: Serial, take alert: Frozen<Alert>) {
  proved require added < @next_serial, not @held.has(added)
  proved require every _, kept in @kept { kept.serial != added }
  claim @held.size == old @held.size + 1
  claim every serial: Serial {
    @held.get(serial)?.alert == if serial == added { alert } else { (old @held).get(serial)?.alert }
  }

  var newcomer = Held { alert, stronger: Set() }
  for serial, edit held in @held {
    invariant every other: Serial {
      newcomer.stronger.has(other)
        == ((old @held).get(other) is some(strong)
          and not _rest.has(other)
          and is_stronger_over(strong.alert, alert))
    }

    invariant every other: Serial { @held.get(other)?.alert == (old @held).get(other)?.alert }
    invariant every weak_serial, weak in @held {
      every other: Serial {
        weak.stronger.has(other)
          == ((old @held)[weak_serial].stronger.has(other)
            or (other == added
              and not _rest.has(weak_serial)
              and is_stronger_over(alert, weak.alert)))
      }
    }

    _ = newcomer.link_to(serial, held.alert)
    _ = held.link_to(added, alert)
  }

  @held[added] = newcomer
}

fn Roster.unhold(edit self, serial: Serial) -> Frozen<Alert>? {
  claim result == (old @held).get(serial)?.alert and not @held.has(serial)
  claim @held.size == old @held.size - if (old @held).has(serial) { 1 } else { 0 }
  claim every other: Serial {
    other == serial or @held.get(other)?.alert == (old @held).get(other)?.alert
  }

  gone = @held.swap_remove(serial)
  for _, edit held in @held { _ = held.stronger.swap_remove(serial) }
  gone?.alert
}

// Like `hold`, but it makes no links. It only notes which alerts now lack one that counts.
fn Roster.bring_back(edit self, added: Serial, take alert: Frozen<Alert>) {
  proved require added < @next_serial, not @held.has(added)
  proved require every _, kept in @kept { kept.serial != added }
  claim @held.size == old @held.size + 1
  claim every serial: Serial {
    @held.get(serial)?.alert == if serial == added { alert } else { (old @held).get(serial)?.alert }
  }

  for _, edit held in @held {
    invariant every serial: Serial { @held.get(serial)?.alert == (old @held).get(serial)?.alert }
    invariant every serial, weak in @held {
      was = (old @held)[serial]
      identical(weak.stronger, was.stronger)
        and weak.is_complete
          == (was.is_complete and (_rest.has(serial) or not may_hide(alert, weak.alert)))
    }

    if held.is_complete and held.alert.gives_way_to(alert) and alert.overshadows(held.alert) {
      held.is_complete = false
    }
  }

  @held[added] = Held { alert, stronger: Set(), is_complete: false }
}

// ## Making up for missing links

// Compares alerts that came back, until it's known which are superseded at `now`. Those that aren't
// active can wait, and one that's superseded needs only one link.
pub fn Roster.link(edit self, now: Moment) {
  spec was = old self
  claim if was.is_linked() { @is_linked_for(now) }
  claim every serial: Serial { @held.get(serial)?.alert == was.held.get(serial)?.alert }
  claim @held.size == was.held.size

  if @held.all((_, held) => held.is_complete) { return }

  in_doubt = @in_doubt(now)
  if in_doubt.is_empty() { return }

  rivals = @rivals(now)
  for serial, edit weak in @held {
    invariant every other: Serial { @held.get(other)?.alert == was.held.get(other)?.alert }
    invariant every other, held in @held {
      if _rest.has(other) {
        identical(held, was.held[other])
      } else {
        not was.is_linked() or (was.has_links_of(held) and was.can_judge(held, now))
      }
    }

    if not in_doubt.has(serial) { continue }

    weak.compare_with(rivals)
    prove every other, strong in was.held {
      if weak.is_complete and may_hide(strong.alert, weak.alert) { weak.stronger.has(other) }
    }

    prove not was.is_linked() or (was.has_links_of(weak) and was.can_judge(weak, now))
  }

  proof if was.is_linked() { same_alerts_same_links(was, self, now) }
}

// The alerts that seem to be shown, but may only lack a link.
fn Roster.in_doubt(self, now: Moment) -> Set<Serial> {
  claim every serial, weak in @held {
    if result.has(serial) {
      not weak.is_complete
    } else {
      not @is_linked() or @can_judge(weak, now)
    }
  }

  current = @current_revisions(now)
  var serials = Set<Serial>()
  for serial, weak in @held {
    if not weak.is_complete and @standing_of(weak, current, now) is :shown { serials.add(serial) }
  }

  serials
}

data Rival { serial: Serial, alert: Frozen<Alert>, is_active: Bool }

// The held alerts, with the active ones first. A link to the last to expire will last the longest.
fn Roster.rivals(self, now: Moment) -> List<Rival> {
  claim every rival in result {
    @held.get(rival.serial)?.alert == rival.alert
      and rival.is_active == @has_active(rival.alert, now)
  }

  claim every serial, _ in @held {
    any rival in result { rival.serial == serial }
  }

  current = @current_revisions(now)
  var rivals = List<Rival>()
  for serial, held in @held {
    invariant every rival in rivals {
      @held.get(rival.serial)?.alert == rival.alert
        and rival.is_active == @has_active(rival.alert, now)
    }

    invariant every other, _ in @held {
      _rest.has(other) or any rival in rivals { rival.serial == other }
    }

    is_active = @standing_alone(held.alert, current, now) is :shown
    rivals.push(Rival { serial, alert: held.alert, is_active })
  }

  rivals.sort_by(rival => (not rival.is_active, now - rival.alert.expires))
  rivals
}

// It only looks for links that would count, and stops at the first to an active alert.
fn Held.compare_with(edit self, rivals: [Rival]) {
  proved require not @is_complete
  claim @alert == old @alert
  claim every serial in @stronger {
    (old @stronger).has(serial)
      or any rival in rivals { rival.serial == serial and may_hide(rival.alert, @alert) }
  }

  claim if @is_complete {
    every rival in rivals {
      @stronger.has(rival.serial) or not may_hide(rival.alert, @alert)
    }
  } else {
    any rival in rivals {
      rival.is_active and @stronger.has(rival.serial) and may_hide(rival.alert, @alert)
    }
  }

  for rival in rivals {
    if @stronger.has(rival.serial) or not @alert.gives_way_to(rival.alert) { continue }
    if @link_to(rival.serial, rival.alert) and rival.is_active { return }
  }

  @is_complete = true
}

proof fn same_alerts_same_links(was: Roster, roster: Roster, now: Moment) {
  require every serial: Serial {
    roster.held.get(serial)?.alert == was.held.get(serial)?.alert
  }

  require identical(roster.taken_over, was.taken_over)
  require every _, held in roster.held { was.has_links_of(held) and was.can_judge(held, now) }
  claim roster.is_linked_for(now)

  prove every name: AlertName {
    roster.has_overtaken(name, now) == was.has_overtaken(name, now)
  }
}
