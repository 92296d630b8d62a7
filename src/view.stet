// What a picture means at one place. A stronger alert suppresses a weaker one only where it
// reaches, so this is where alerts that partly overlap are decided.
must only panic explicitly

import ./alert { Alert, Hazard }
import ./picture { Entry, Picture, Serial, has_no_gaps }
import ./plane
import ./polygon { Point }

pub spec fn warns_at(entry: Entry, point: Point) -> Bool {
  entry.standing is :shown | :superseded(_)
    and plane.contains(entry.alert.area.corners, plane.at(point))
}

pub fn applies_at(entry: Entry, point: Point) -> Bool {
  entry.standing.is_active() and entry.alert.area.has(point)
}

// Whether an alert's area has a point. Testing each of 2,000 large areas for 1,000 signs takes over
// a second, so a named sign remembers what it has found.
pub type AreaTest { alert: Frozen<Alert>, point: Point, is_inside: Bool }
  claim @is_inside == plane.contains(@alert.area.corners, plane.at(@point))

// One for each alert, in the picture's order. That changes little from one picture to the next.
pub type AreaCache = List<AreaTest>

fn AreaTest.is_about(self, entry: Entry, point: Point) -> Bool {
  @point == point and @alert == entry.alert
}

pub fn refresh_cache(edit cache: AreaCache, picture: Picture, point: Point) {
  cache.truncate(picture.size)
  cache.reserve(picture.size - cache.size)
  for at in 0..picture.size {
    entry = picture.value_at(at)
    if cache.get(at) is some(found) and found.is_about(entry, point) { continue }
    tested = AreaTest { alert: entry.alert, point, is_inside: entry.alert.area.has(point) }
    if at < cache.size { cache[at] = tested } else { cache.push(tested) }
  }
}

fn applies_given(entry: Entry, point: Point, tested: read AreaTest?) -> Bool {
  claim result == warns_at(entry, point)

  if tested is some(found) and found.is_about(entry, point) {
    entry.standing.is_active() and found.is_inside
  } else {
    applies_at(entry, point)
  }
}

// Whether a sign that shows `shown` needn't show `other`.
pub spec fn stands_in_for(shown: Alert, other: Alert) -> Bool {
  shown.hazard == other.hazard
    and if shown.is_drill() == other.is_drill() {
      shown.priority >= other.priority
    } else {
      other.is_drill()
    }
}

// A real alert outranks every drill. Of two equally strong alerts, the one that was issued first
// stays, so that a siren doesn't sound again for the same warning. The ID only settles what's left.
fn outranks(a: Alert, b: Alert) -> Bool {
  if a.is_drill() != b.is_drill() { return b.is_drill() }
  if a.priority != b.priority { return a.priority > b.priority }
  if a.issued != b.issued { a.issued < b.issued } else { a.id < b.id }
}

// For each hazard that there's a warning of at `point`, the one alert to show there.
pub fn strongest_at(picture: Picture, point: Point, cache: AreaCache = []) -> Map<Hazard, Serial> {
  // **Once.** Each hazard has at most one alert, which is active and reaches the point.
  claim every hazard, serial in result {
    picture.get(serial) is some(entry) and entry.alert.hazard == hazard and warns_at(entry, point)
  }

  // **No gaps.** Whoever is under an active alert gets one for its hazard. That's of the same kind
  // and at least as strong, or else it's a real alert in place of a drill.
  claim every _, entry in picture {
    if warns_at(entry, point) {
      result.get(entry.alert.hazard) is some(serial)
        and picture.get(serial) is some(best)
        and stands_in_for(best.alert, entry.alert)
    }
  }

  // It's never a superseded one, so a gateway has it too, unless it's a drill.
  claim if has_no_gaps(picture) {
    every _, serial in result {
      picture.get(serial) is some(best) and best.standing is :shown
    }
  }

  var strongest = Map<Hazard, Serial>(), seen: Size = 0
  for serial, entry in picture {
    seen += 1
    if not applies_given(entry, point, cache.get(seen - 1)) { continue }
    if strongest.get(entry.alert.hazard) is some(best)
        and not outranks(entry.alert, picture[best].alert) {
      continue
    }

    strongest[entry.alert.hazard] = serial
  }

  proof if has_no_gaps(picture) { stronger_reaches(picture, point) }
  strongest
}

// Wherever a superseded alert reaches, so does a stronger one.
proof fn stronger_reaches(picture: Picture, point: Point) {
  require has_no_gaps(picture)
  claim every _, entry in picture {
    if entry.standing is :superseded(_) and warns_at(entry, point) {
      any _, other in picture {
        warns_at(other, point)
          and other.alert.hazard == entry.alert.hazard
          and other.alert.priority > entry.alert.priority
          and (entry.alert.is_drill() or not other.alert.is_drill())
      }
    }
  }
}
