// What one subscribed display has been told, and what it has to be told next. It's sent the
// difference from the latest picture, so one that reads slowly skips ahead and needs no queue.
must only panic explicitly

import ./alert { Alert }
import ./picture { Picture, Serial, has_no_gaps }
import ./plane
import ./polygon { Point }
import ./view { AreaCache }

// A sign or a siren stands at one point. A gateway serves everywhere, and gets no drills.
pub type Scope = everywhere | at(Point)

// Some of the held alerts.
pub type Alerts = Map<Serial, Frozen<Alert>>

pub data Update {
  cleared: Alerts,  // To stop showing.
  fresh: Alerts,    // To show for the first time.
  resumed: Alerts,  // To show again, after they were cleared.
}

pub fn Update.size(self) -> Int { @cleared.size + @fresh.size + @resumed.size }

pub type Display {
  pub readonly scope: Scope,
  pub readonly showing: Alerts = Map(),

  // What it has ever shown, of the alerts that are held or kept.
  pub readonly forwarded: Set<Serial> = Set(),
}
  claim every serial, _ in @showing { @forwarded.has(serial) }
  claim if @scope is :everywhere { has_no_drills(@showing) }

  // No method counts an alert as forwarded unless it's being shown.
  claim every method {
    every serial in @forwarded { (old @forwarded).has(serial) or @showing.has(serial) }
  }
  claim every method { @scope == old @scope }

pub fn Display.new(scope: Scope) -> Display {
  claim result.scope == scope and result.showing.is_empty() and result.forwarded.is_empty()

  Display { scope }
}

spec fn has_no_drills(alerts: Alerts) -> Bool {
  every _, alert in alerts { not alert.is_drill() }
}

pub spec fn Update.has_no_drills(self) -> Bool {
  has_no_drills(@cleared) and has_no_drills(@fresh) and has_no_drills(@resumed)
}

// Whether `alerts` are the ones that a display should show.
pub spec fn are_to_show(alerts: Alerts, picture: Picture, scope: Scope) -> Bool {
  (every serial, alert in alerts { picture.get(serial)?.alert == alert }) and match scope {
    :everywhere => every serial, entry in picture {
      alerts.has(serial) == (entry.standing is :shown and not entry.alert.is_drill())
    }
    :at(point) => (every serial, entry in picture {
      if view.warns_at(entry, point) {
        any _, alert in alerts { view.stands_in_for(alert, entry.alert) }
      } else {
        not alerts.has(serial)
      }
    })
      and (every a, first in alerts {
        every b, second in alerts { a == b or first.hazard != second.hazard }
      })
  }
}

// The alerts that are `kept` have expired, but may be in a later picture.
pub fn Display.next_update(
  edit self,
  picture: Picture,
  kept: Set<Serial>,
  cache: AreaCache = [],
) -> Update {
  claim are_to_show(@showing, picture, @scope)

  // **No phone rings for a drill.** A gateway isn't even told to clear one.
  claim if @scope is :everywhere { result.has_no_drills() }

  // **No gaps.** Whoever is under a real, active alert has one from a gateway that's at least as
  // strong, whatever drills there are.
  claim if @scope is :everywhere and has_no_gaps(picture) {
    every _, entry in picture {
      if entry.standing.is_active() and not entry.alert.is_drill() {
        any _, alert in @showing {
          alert.hazard == entry.alert.hazard
            and alert.priority >= entry.alert.priority
            and plane.lies_within(entry.alert.area.corners, alert.area.corners)
        }
      }
    }
  }

  // Wherever a real alert is active, a sign or a siren shows a real one for that hazard.
  claim every _, entry in picture {
    if @scope is :at(point) and view.warns_at(entry, point) and not entry.alert.is_drill() {
      any _, alert in @showing { alert.hazard == entry.alert.hazard and not alert.is_drill() }
    }
  }

  // The update is exactly the difference.
  claim every serial: Serial {
    result.cleared.has(serial) == ((old @showing).has(serial) and not @showing.has(serial))
  }

  claim every serial: Serial {
    (result.fresh.has(serial) or result.resumed.has(serial))
      == (@showing.has(serial) and not (old @showing).has(serial))
  }

  claim every serial, alert in result.cleared { (old @showing).get(serial) == alert }
  claim every serial, alert in result.fresh { @showing.get(serial) == alert }
  claim every serial, alert in result.resumed { @showing.get(serial) == alert }

  // **Once.** An alert is sent as new the first time that it's shown, and not again while it's
  // held or kept.
  claim every serial, _ in result.fresh {
    not (old @forwarded).has(serial) and @forwarded.has(serial)
  }

  claim every serial in old @forwarded {
    if picture.has(serial) or kept.has(serial) { @forwarded.has(serial) }
  }

  // **No missed warnings.** An alert only resumes if an earlier update had it as new.
  claim every serial, _ in result.resumed { (old @forwarded).has(serial) }
  claim every serial in @forwarded { (old @forwarded).has(serial) or result.fresh.has(serial) }

  wanted = to_show(picture, @scope, cache)
  var cleared = Alerts(), fresh = Alerts(), resumed = Alerts()
  for serial, alert in @showing {
    if not wanted.has(serial) { cleared[serial] = alert }
  }

  for serial, alert in wanted {
    invariant every other: Serial {
      @forwarded.has(other) == ((old @forwarded).has(other) or fresh.has(other))
    }

    invariant every other: Serial {
      is_added = wanted.has(other) and not _rest.has(other) and not @showing.has(other)
      fresh.has(other) == (is_added and not (old @forwarded).has(other))
        and resumed.has(other) == (is_added and (old @forwarded).has(other))
    }

    if @showing.has(serial) { continue }
    if @forwarded.add(serial) { fresh[serial] = alert } else { resumed[serial] = alert }
  }

  @showing = wanted
  @forwarded.retain(serial => picture.has(serial) or kept.has(serial))
  Update { cleared, fresh, resumed }
}

pub fn to_show(picture: Picture, scope: Scope, cache: AreaCache = []) -> Alerts {
  claim are_to_show(result, picture, scope)

  var alerts = Alerts()
  match scope {
    :everywhere => for serial, entry in picture {
      invariant every other, alert in alerts {
        picture.get(other) is some(done)
          and done.alert == alert
          and done.standing is :shown
          and not alert.is_drill()
      }

      if entry.standing is :shown and not entry.alert.is_drill() { alerts[serial] = entry.alert }
    }
    :at(point) => {
      strongest = view.strongest_at(picture, point, cache)
      for _, serial in strongest {
        invariant every hazard, best in strongest { _rest.has(hazard) or alerts.has(best) }
        invariant every other, alert in alerts {
          picture.get(other)?.alert == alert and strongest.get(alert.hazard) == other
        }

        alerts[serial] = picture[serial].alert
      }
    }
  }

  alerts
}
