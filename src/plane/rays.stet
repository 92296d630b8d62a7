// If a place's ray crosses a border, the place has a clear path along it to a rail.
part of plane

spec fn is_level(p: Place, q: Place) -> Bool { drop(p, q) == 0 }

// It's positive if the path goes east.
spec fn run(p: Place, q: Place) -> Int { q.x * p.scale - p.x * q.scale }

// Whether the edge has an end on each side of the place's level.
spec fn straddles(a: Point, b: Point, place: Place) -> Bool {
  opposite_signs(north(a, place), north(b, place))
}

// How an edge looks from two places that are level with each other.
proof fn level_signs(a: Point, b: Point, p: Place, q: Place) {
  require is_level(p, q)
  claim sign(north(a, p)) == sign(north(a, q)), sign(north(b, p)) == sign(north(b, q))
  claim sign(north(a, p) - north(b, p)) == sign(b.y - a.y)
  claim signs_fit(q.scale, turn(a, b, p), p.scale, turn(a, b, q), b.y - a.y, run(p, q))

  signs_are_tied(a, b, p, q)
  prove q.scale * turn(a, b, p) - p.scale * turn(a, b, q)
    == (b.y - a.y) * run(p, q) + (b.x - a.x) * drop(p, q)
}

proof fn level_is_shared(place: Place, p: Place, q: Place) {
  require is_level(place, p), is_level(place, q)
  claim is_level(p, q)
}

// Whether the place is further than a rail is from the level of each of the edge's ends, and from
// the edge itself if that passes its level.
spec fn is_well_off(a: Point, b: Point, place: Place) -> Bool {
  north(a, place).abs() > max_aside()
    and north(b, place).abs() > max_aside()
    and (not straddles(a, b, place) or turn(a, b, place).abs() > max_lean())
}

spec fn is_in_open(corners: [Point], place: Place) -> Bool {
  place.scale >= fineness()
    and every i in 0..corners.size { is_well_off(previous(corners, i), corners[i], place) }
}

// A nudge north takes any place that's off the border into the open.
spec fn lifted(place: Place) -> Place { nudged(place, Offset { x: 0, y: max_offset }, fineness()) }

proof fn lift_leaves_edge(a: Point, b: Point, place: Place) {
  require not is_on_edge(a, b, place)
  claim avoids(a, b, place, lifted(place)), is_well_off(a, b, lifted(place))

  place_is_fenced(a, b, place)
  fence_keeps_off(fence(a, b, place), a, b, place, lifted(place))

  // The lift is less than the gap to the next level that could have a corner.
  prove north(a, lifted(place)) == fineness() * north(a, place) + max_offset
  prove north(b, lifted(place)) == fineness() * north(b, place) + max_offset
  prove turn(a, b, lifted(place)) == fineness() * turn(a, b, place) + max_offset * (b.x - a.x)
  if turn(a, b, place) == 0 { order_in_line(a, b, place) }
}

proof fn lift_opens(corners: [Point], place: Place) {
  require not is_on_border(corners, place)
  claim is_clear(corners, place, lifted(place)), is_in_open(corners, lifted(place))

  prove every i in 0..corners.size {
    avoids(previous(corners, i), corners[i], place, lifted(place))
      and is_well_off(previous(corners, i), corners[i], lifted(place))
  } by {
    lift_leaves_edge(previous(corners, i), corners[i], place)
  }
}

// Going east from the open, a path avoids any edge that it doesn't leave behind.
proof fn level_path_avoids(a: Point, b: Point, p: Place, q: Place) {
  require is_well_off(a, b, p), is_level(p, q), run(p, q) >= 0
  require is_on_ray(a, b, q) or not is_on_ray(a, b, p)
  claim avoids(a, b, p, q)

  level_signs(a, b, p, q)
  prove every weights: Weights { not is_on_edge(a, b, mix(p, q, weights)) } by {
    mix_is_linear(a, b, p, q, weights)
    prove same_sign(turn(a, b, p), turn(a, b, q)) or not straddles(a, b, p)
  }

  unfold avoids(a, b, p, q)
}

// The weights of the place between `p` and `q` that's level with another.
spec fn level_weights(p: Place, q: Place, place: Place) -> Weights {
  if p.y == place.y { return Weights { first: 1, second: 0 } }
  Weights { first: (q.y - place.y).abs(), second: (p.y - place.y).abs() }
}

// If `p` and `q` are nearer the edge than the place is, its ray meets their path before the edge.
proof fn lands_short_of_edge(a: Point, b: Point, p: Place, q: Place, place: Place) {
  spec landed = mix(p, q, level_weights(p, q, place))

  require is_on_ray(a, b, place), p.scale == place.scale, q.scale == place.scale
  require opposite_signs(p.y - place.y, q.y - place.y)
  require (0 < turn(a, b, p) < turn(a, b, place) and 0 < turn(a, b, q) < turn(a, b, place))
    or (turn(a, b, place) < turn(a, b, p) < 0 and turn(a, b, place) < turn(a, b, q) < 0)

  claim is_level(place, landed), run(place, landed) > 0, is_on_ray(a, b, landed)

  weights = level_weights(p, q, place)
  (m, n) = (weights.first, weights.second)
  mix_is_linear(a, b, p, q, weights)
  level_signs(a, b, place, landed)
  prove same_sign(turn(a, b, landed), turn(a, b, place))
  gap = m * (turn(a, b, place) - turn(a, b, p)) + n * (turn(a, b, place) - turn(a, b, q))
  prove same_sign(gap, turn(a, b, place))
  take_signs(place.scale, gap, 0, 0, b.y - a.y, run(place, landed))
}

spec fn hand_of(corners: [Point], index: Int, place: Place) -> Hand {
  require 0 <= index < corners.size

  if turn(previous(corners, index), corners[index], place) > 0 { :left } else { :right }
}

// Where the place's ray meets the rail on the near side of an edge.
spec fn landing(corners: [Point], index: Int, place: Place) -> Place {
  opaque

  require 0 <= index < corners.size

  hand = hand_of(corners, index, place)
  start = post(corners, previous_index(corners, index), hand, place.scale)
  end = post(corners, index, hand, place.scale)
  mix(start, end, level_weights(start, end, place))
}

proof fn post_is_close(
  a: Point,
  b: Point,
  corner: Point,
  offset: Offset,
  hand: Hand,
  place: Place,
) {
  spec beside = nudged(at(corner), offset, place.scale)

  require corner == a or corner == b, facing(a, b, hand).lean(offset) > 0, place.scale >= fineness()

  claim beside.y - place.y == offset.y - north(corner, place), beside.scale == place.scale
  claim 0 < (if hand is :left { turn(a, b, beside) } else { -turn(a, b, beside) }) <= max_lean()

  facing_is_turn(a, b, hand, beside)
  nudge_is_slight(facing(a, b, hand), at(corner), offset, place.scale)
}

spec fn crosses_ray(corners: [Point], index: Int, place: Place) -> Bool {
  0 <= index < corners.size and is_on_ray(previous(corners, index), corners[index], place)
}

proof fn landing_is_on_ray(corners: [Point], index: Int, place: Place) {
  spec landed = landing(corners, index, place)

  require is_polygon(corners), is_in_open(corners, place), crosses_ray(corners, index, place)

  claim is_level(place, landed), run(place, landed) > 0, crosses_ray(corners, index, landed)

  (earlier, hand) = (previous_index(corners, index), hand_of(corners, index, place))
  (a, b) = (corners[earlier], corners[index])
  prove is_well_off(a, b, place)
  post_leans(corners, earlier, hand)
  post_leans(corners, index, hand)
  post_is_close(a, b, a, offset_at(corners, earlier, hand), hand, place)
  post_is_close(a, b, b, offset_at(corners, index, hand), hand, place)
  lands_short_of_edge(
    a,
    b,
    post(corners, earlier, hand, place.scale),
    post(corners, index, hand, place.scale),
    place,
  )
}

// Which of the first `count` edges the ray meets first, or -1 if it meets none.
spec fn nearest(corners: [Point], count: Int, place: Place) -> Int {
  require 0 <= count <= corners.size
  claim -1 <= result < count

  if count == 0 { return -1 }
  best = nearest(corners, count - 1, place)
  is_nearer = best < 0 or not crosses_ray(corners, count - 1, landing(corners, best, place))
  if crosses_ray(corners, count - 1, place) and is_nearer { count - 1 } else { best }
}

// Each edge that's ahead of the place is still ahead at the nearest landing.
proof fn landing_passes_no_edge(corners: [Point], count: Int, place: Place) {
  spec best = nearest(corners, count, place)

  require is_polygon(corners), is_in_open(corners, place), 0 <= count <= corners.size
  decreases count

  claim best < 0 or crosses_ray(corners, best, place)
  claim every i in 0..count {
    if crosses_ray(corners, i, place) {
      best >= 0 and crosses_ray(corners, i, landing(corners, best, place))
    }
  }

  if count == 0 { return }
  landing_passes_no_edge(corners, count - 1, place)
  earlier = nearest(corners, count - 1, place)
  if best == earlier { return }

  landing_is_on_ray(corners, best, place)
  if earlier < 0 { return }

  (near, far) = (landing(corners, best, place), landing(corners, earlier, place))
  level_is_shared(place, near, far)
  level_signs(previous(corners, best), corners[best], near, far)
  prove run(near, far) > 0
  prove every i in 0..count {
    if crosses_ray(corners, i, far) { crosses_ray(corners, i, near) }
  } by {
    level_signs(previous(corners, i), corners[i], near, far)
  }
}

proof fn way_to_rail_is_clear(corners: [Point], place: Place) {
  spec best = nearest(corners, corners.size, place)

  require is_polygon(corners), is_in_open(corners, place)
  require any i in 0..corners.size { crosses_ray(corners, i, place) }

  claim best >= 0 and is_clear(corners, place, landing(corners, best, place))

  landing_passes_no_edge(corners, corners.size, place)
  landing_is_on_ray(corners, best, place)
  landed = landing(corners, best, place)
  prove every i in 0..corners.size { avoids(previous(corners, i), corners[i], place, landed) } by {
    level_path_avoids(previous(corners, i), corners[i], place, landed)
  }
}
