// What it means for a polygon to have a place, and to lie within another. The claims in
// polygon.stet are written in these terms. Nothing here runs, and it calls none of the code that
// it judges. To trust those claims, this file is all that you need to read. Its parts are lemmas,
// and each begins by saying what it shows.
part plane/signs, plane/places, plane/lines, plane/paths, plane/pieces
part plane/fences, plane/rails, plane/sides, plane/rays, plane/holes, plane/crossings

import ./polygon { Point }

// The position (x / scale, y / scale). It's on the grid or anywhere between, however finely.
pub spec data Place { x: Int, y: Int, scale: Int } where scale > 0

pub spec fn at(point: Point) -> Place { Place { x: point.x, y: point.y, scale: 1 } }

// How far a place is to the east or the north of a point, times its scale.
pub spec fn east(point: Point, place: Place) -> Int { place.x - place.scale * point.x }
pub spec fn north(point: Point, place: Place) -> Int { place.y - place.scale * point.y }

// It's positive if the place is on the left as you go from `a` to `b`, and 0 if it's in line.
pub spec fn turn(a: Point, b: Point, place: Place) -> Int {
  (b.x - a.x) * north(a, place) - (b.y - a.y) * east(a, place)
}

pub spec fn same_sign(m: Int, n: Int) -> Bool { (m > 0 and n > 0) or (m < 0 and n < 0) }
pub spec fn opposite_signs(m: Int, n: Int) -> Bool { (m > 0 and n < 0) or (m < 0 and n > 0) }

// ## Edges

pub spec fn is_on_edge(a: Point, b: Point, place: Place) -> Bool {
  turn(a, b, place) == 0
    and not same_sign(east(a, place), east(b, place))
    and not same_sign(north(a, place), north(b, place))
}

// Whether the edge crosses a ray that goes east from the place. A corner that's on the ray counts
// as south of it.
pub spec fn is_on_ray(a: Point, b: Point, place: Place) -> Bool {
  (north(a, place) >= 0 and north(b, place) < 0 and turn(a, b, place) > 0)
    or (north(b, place) >= 0 and north(a, place) < 0 and turn(a, b, place) < 0)
}

// Whether two edges pass through each other. Touching or running along each other isn't crossing.
pub spec fn do_cross(a: Point, b: Point, c: Point, d: Point) -> Bool {
  opposite_signs(turn(a, b, at(c)), turn(a, b, at(d)))
    and opposite_signs(turn(c, d, at(a)), turn(c, d, at(b)))
}

// ## Polygons
// Edge i is the one that leads to corner i.

pub spec fn previous(corners: [Point], index: Int) -> Point {
  require 0 <= index < corners.size

  corners[if index == 0 { corners.size - 1 } else { index - 1 }]
}

pub spec fn next_index(corners: [Point], index: Int) -> Int {
  if index == corners.size - 1 { 0 } else { index + 1 }
}

// Whether no edges cross, and no corner is on any edge but its own two.
pub spec fn is_simple(corners: [Point]) -> Bool {
  every i in 0..corners.size {
    every j in 0..corners.size {
      not do_cross(previous(corners, i), corners[i], previous(corners, j), corners[j])
        and (j == i
          or j == next_index(corners, i)
          or not is_on_edge(previous(corners, j), corners[j], at(corners[i])))
    }
  }
}

pub spec fn is_on_border(corners: [Point], place: Place) -> Bool {
  any i in 0..corners.size { is_on_edge(previous(corners, i), corners[i], place) }
}

// Whether an odd number of the first `count` edges cross the place's ray.
pub spec fn is_odd(corners: [Point], count: Int, place: Place) -> Bool {
  require 0 <= count <= corners.size

  if count == 0 { return false }
  is_odd(corners, count - 1, place)
    != is_on_ray(previous(corners, count - 1), corners[count - 1], place)
}

// A polygon has its border, and what's inside that by the usual even-odd rule.
pub spec fn contains(corners: [Point], place: Place) -> Bool {
  is_on_border(corners, place) or is_odd(corners, corners.size, place)
}

pub spec fn lies_within(inner: [Point], outer: [Point]) -> Bool {
  opaque

  every place: Place {
    if contains(inner, place) { contains(outer, place) }
  }
}

pub spec fn contains_edge(corners: [Point], from: Point, to: Point) -> Bool {
  every place: Place {
    if is_on_edge(from, to, place) { contains(corners, place) }
  }
}

pub spec fn contains_border(outer: [Point], inner: [Point]) -> Bool {
  every i in 0..inner.size { contains_edge(outer, previous(inner, i), inner[i]) }
}
