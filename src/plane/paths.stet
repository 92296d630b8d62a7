// A straight path that never meets a polygon's border is either all inside it or all outside.
part of plane

// Like `turn`, it says which side of the path from `p` to `q` a point is on.
spec fn across(p: Place, q: Place, point: Point) -> Int {
  east(point, p) * north(point, q) - north(point, p) * east(point, q)
}

// Whether the ray from a place passes over this point as the place moves from `p` to `q`.
spec fn is_swept(p: Place, q: Place, point: Point) -> Bool {
  (north(point, p) < 0 and north(point, q) >= 0 and across(p, q, point) < 0)
    or (north(point, q) < 0 and north(point, p) >= 0 and across(p, q, point) > 0)
}

// Whether the path stays on one side of the edge's line or runs along it, or the edge stays on one
// side of the path's.
spec fn misses(a: Point, b: Point, p: Place, q: Place) -> Bool {
  same_sign(turn(a, b, p), turn(a, b, q))
    or (turn(a, b, p) == 0 and turn(a, b, q) == 0)
    or same_sign(across(p, q, a), across(p, q, b))
}

// It's positive if the path goes south.
spec fn drop(p: Place, q: Place) -> Int { p.y * q.scale - q.y * p.scale }

// These tie together the signs of all that decides whether an edge is on either end's ray.
proof fn signs_are_tied(a: Point, b: Point, p: Place, q: Place) {
  spec (turn_p, turn_q, across_a, across_b) =
    (turn(a, b, p), turn(a, b, q), across(p, q, a), across(p, q, b))
  claim signs_fit(turn_q, north(a, p), turn_p, north(a, q), across_a, b.y - a.y)
  claim signs_fit(turn_q, north(b, p), turn_p, north(b, q), across_b, b.y - a.y)
  claim signs_fit(across_b, north(a, p), across_a, north(b, p), turn_p, drop(p, q))
  claim signs_fit(across_b, north(a, q), across_a, north(b, q), turn_q, drop(p, q))
  claim signs_fit(q.scale, north(a, p), p.scale, north(a, q), 1, drop(p, q))
  claim signs_fit(q.scale, north(b, p), p.scale, north(b, q), 1, drop(p, q))
  claim sign(north(a, p) - north(b, p)) == sign(b.y - a.y)
  claim sign(north(a, q) - north(b, q)) == sign(b.y - a.y)

  take_signs(turn_q, north(a, p), turn_p, north(a, q), across_a, b.y - a.y)
  take_signs(turn_q, north(b, p), turn_p, north(b, q), across_b, b.y - a.y)
  take_signs(across_b, north(a, p), across_a, north(b, p), turn_p, drop(p, q))
  take_signs(across_b, north(a, q), across_a, north(b, q), turn_q, drop(p, q))
  take_signs(q.scale, north(a, p), p.scale, north(a, q), 1, drop(p, q))
  take_signs(q.scale, north(b, p), p.scale, north(b, q), 1, drop(p, q))
  order_is_kept(a, b, p)
  order_is_kept(a, b, q)
}

// An edge only joins or leaves the ray when the ray passes over one of its ends.
proof fn ray_changes_at_ends(a: Point, b: Point, p: Place, q: Place) {
  require misses(a, b, p, q)
  claim (is_on_ray(a, b, p) != is_on_ray(a, b, q)) == (is_swept(p, q, a) != is_swept(p, q, b))

  signs_are_tied(a, b, p, q)
}

// The weights of the place where a path meets the line of an edge.
spec fn meeting(a: Point, b: Point, p: Place, q: Place) -> Weights {
  require turn(a, b, p) != 0 or turn(a, b, q) != 0

  Weights { first: turn(a, b, q).abs(), second: turn(a, b, p).abs() }
}

proof fn meets_unless_it_misses(a: Point, b: Point, p: Place, q: Place) {
  require not misses(a, b, p, q)
  claim is_on_edge(a, b, mix(p, q, meeting(a, b, p, q)))

  mix_is_linear(a, b, p, q, meeting(a, b, p, q))
  met = mix(p, q, meeting(a, b, p, q))
  way = if turn(a, b, q) > turn(a, b, p) { 1 } else { -1 }
  prove east(a, met) == way * across(p, q, a) * (b.x - a.x)
  prove east(b, met) == way * across(p, q, b) * (b.x - a.x)
  prove north(a, met) == way * across(p, q, a) * (b.y - a.y)
  prove north(b, met) == way * across(p, q, b) * (b.y - a.y)
}

// Whether no place on the path from `p` to `q` is on the edge.
spec fn avoids(a: Point, b: Point, p: Place, q: Place) -> Bool {
  opaque

  every weights: Weights { not is_on_edge(a, b, mix(p, q, weights)) }
}

spec fn is_clear(corners: [Point], p: Place, q: Place) -> Bool {
  every i in 0..corners.size { avoids(previous(corners, i), corners[i], p, q) }
}

proof fn avoiding_misses(a: Point, b: Point, p: Place, q: Place) {
  require avoids(a, b, p, q)
  claim misses(a, b, p, q), not is_on_edge(a, b, p), not is_on_edge(a, b, q)

  prove mix(p, q, Weights { first: 1, second: 0 }) == p
  prove mix(p, q, Weights { first: 0, second: 1 }) == q

  if not misses(a, b, p, q) { meets_unless_it_misses(a, b, p, q) }
}

// Each corner is an end of two edges, so along a run of edges all but the outer two ends cancel.
proof fn ends_cancel(corners: [Point], from: Int, to: Int, p: Place, q: Place) {
  require 0 <= from < to <= corners.size
  require every i in from..to { misses(previous(corners, i), corners[i], p, q) }
  decreases to
  claim (is_odd(corners, to, p) != is_odd(corners, to, q))
    == ((is_odd(corners, from, p) != is_odd(corners, from, q))
      != (is_swept(p, q, previous(corners, from)) != is_swept(p, q, corners[to - 1])))

  ray_changes_at_ends(previous(corners, to - 1), corners[to - 1], p, q)
  if to > from + 1 { ends_cancel(corners, from, to - 1, p, q) }
}

proof fn clear_path_stays(corners: [Point], p: Place, q: Place) {
  require corners.size > 0, is_clear(corners, p, q)
  claim not is_on_border(corners, p), not is_on_border(corners, q)
  claim is_odd(corners, corners.size, p) == is_odd(corners, corners.size, q)

  prove every i in 0..corners.size {
    misses(previous(corners, i), corners[i], p, q)
      and not is_on_edge(previous(corners, i), corners[i], p)
      and not is_on_edge(previous(corners, i), corners[i], q)
  } by {
    avoiding_misses(previous(corners, i), corners[i], p, q)
  }

  ends_cancel(corners, 0, corners.size, p, q)
}
