// A simple polygon has no holes, so one that has another's border has all of it. A *stray* place,
// which is inside `inner` and outside `outer`, would have to be in a hole. Each step of a clear
// path from it is stray too, and so is the rail that it leads to. But that's the outer rail, which
// also leads to the far west, where nothing is inside `inner`.
part of plane

spec fn is_inside(corners: [Point], place: Place) -> Bool { is_odd(corners, corners.size, place) }

// Whether both are inside `outer`, both are stray, or both are inside neither polygon.
spec fn are_alike(outer: [Point], inner: [Point], p: Place, q: Place) -> Bool {
  is_inside(outer, p) == is_inside(outer, q)
    and (is_inside(outer, p) or is_inside(inner, p) == is_inside(inner, q))
}

spec fn encloses(outer: [Point], inner: [Point]) -> Bool {
  is_polygon(outer) and inner.size > 0 and contains_border(outer, inner)
}

proof fn part_avoids(a: Point, b: Point, p: Place, q: Place, stop: Weights) {
  require avoids(a, b, p, q)
  claim avoids(a, b, p, mix(p, q, stop))

  prove every weights: Weights { not is_on_edge(a, b, mix(p, mix(p, q, stop), weights)) } by {
    whole = Weights {
      first: weights.first + weights.second * stop.first,
      second: weights.second * stop.second,
    }

    prove mix(p, mix(p, q, stop), weights) == mix(p, q, whole)
  }
}

proof fn part_is_clear(corners: [Point], p: Place, q: Place, stop: Weights) {
  require is_clear(corners, p, q)
  claim is_clear(corners, p, mix(p, q, stop))

  prove every i in 0..corners.size {
    avoids(previous(corners, i), corners[i], p, mix(p, q, stop))
  } by {
    part_avoids(previous(corners, i), corners[i], p, q, stop)
  }
}

proof fn clear_ends_are_alike(outer: [Point], inner: [Point], p: Place, q: Place) {
  require encloses(outer, inner), is_clear(outer, p, q)
  claim are_alike(outer, inner, p, q)

  clear_path_stays(outer, p, q)
  if is_inside(outer, p) { return }

  // The whole path is outside `outer`, so it can't meet the border of `inner`.
  prove every i in 0..inner.size { misses(previous(inner, i), inner[i], p, q) } by {
    weights = meeting(previous(inner, i), inner[i], p, q)
    meets_unless_it_misses(previous(inner, i), inner[i], p, q)

    // If it did, the place where they met would be in `outer`.
    prove contains(outer, mix(p, q, weights))
    part_is_clear(outer, p, q, weights)
    clear_path_stays(outer, p, mix(p, q, weights))
  }

  ends_cancel(inner, 0, inner.size, p, q)
}

proof fn posts_are_alike(outer: [Point], inner: [Point], index: Int, hand: Hand, factor: Int) {
  require encloses(outer, inner), 0 <= index < outer.size, factor >= fineness()
  decreases index
  claim are_alike(outer, inner, post(outer, 0, hand, factor), post(outer, index, hand, factor))

  if index == 0 { return }
  posts_are_alike(outer, inner, index - 1, hand, factor)
  rail_is_clear(outer, index, hand, factor)
  clear_ends_are_alike(
    outer,
    inner,
    post(outer, index - 1, hand, factor),
    post(outer, index, hand, factor),
  )
}

proof fn is_like_a_rail(outer: [Point], inner: [Point], place: Place) {
  require encloses(outer, inner), is_in_open(outer, place)
  require any i in 0..outer.size { crosses_ray(outer, i, place) }
  claim are_alike(outer, inner, place, post(outer, 0, :left, place.scale))
    or are_alike(outer, inner, place, post(outer, 0, :right, place.scale))

  way_to_rail_is_clear(outer, place)
  best = nearest(outer, outer.size, place)
  (earlier, hand) = (previous_index(outer, best), hand_of(outer, best, place))
  (start, end) = (post(outer, earlier, hand, place.scale), post(outer, best, hand, place.scale))
  clear_ends_are_alike(outer, inner, place, landing(outer, best, place))

  rail_is_clear(outer, best, hand, place.scale)
  part_is_clear(outer, start, end, level_weights(start, end, place))
  clear_ends_are_alike(outer, inner, start, landing(outer, best, place))
  posts_are_alike(outer, inner, earlier, hand, place.scale)
}

// ## Beyond the grid

spec fn is_far_west(place: Place) -> Bool { place.x <= -(1 << 32) * place.scale }
spec fn is_far_east(place: Place) -> Bool { place.x >= (1 << 32) * place.scale }

proof fn edge_from_afar(a: Point, b: Point, place: Place) {
  claim if is_far_east(place) { not is_on_ray(a, b, place) }
  claim if is_far_west(place) {
    is_on_ray(a, b, place) == ((north(a, place) >= 0) != (north(b, place) >= 0))
      and not is_on_edge(a, b, place)
  }

  prove if is_far_east(place) { east(a, place) > 0 and east(b, place) > 0 }

  take_signs(
    east(a, place),
    north(b, place),
    north(a, place),
    east(b, place),
    place.scale,
    turn(a, b, place),
  )
}

proof fn count_from_afar(corners: [Point], count: Int, place: Place) {
  require 0 < count <= corners.size
  decreases count
  claim if is_far_east(place) { not is_odd(corners, count, place) }
  claim if is_far_west(place) {
    is_odd(corners, count, place)
      == ((north(previous(corners, 0), place) >= 0) != (north(corners[count - 1], place) >= 0))
  }

  edge_from_afar(previous(corners, count - 1), corners[count - 1], place)
  if count > 1 { count_from_afar(corners, count - 1, place) }
}

// A place whose ray meets no edge of `outer` has a clear path to the far east.
proof fn free_ray_is_outside(outer: [Point], inner: [Point], place: Place) {
  require encloses(outer, inner), is_in_open(outer, place)
  require every i in 0..outer.size { not crosses_ray(outer, i, place) }
  claim not is_inside(inner, place)

  far = Place { ..place, x: max(place.x, (1 << 32) * place.scale) }
  prove every i in 0..outer.size { avoids(previous(outer, i), outer[i], place, far) } by {
    level_path_avoids(previous(outer, i), outer[i], place, far)
  }

  clear_ends_are_alike(outer, inner, place, far)
  count_from_afar(outer, outer.size, far)
  count_from_afar(inner, inner.size, far)
}

// ## The whole argument

// Both the place and the far west are like a rail, and only one rail is outside `outer`.
proof fn is_not_stray(outer: [Point], inner: [Point], place: Place) {
  require encloses(outer, inner), not contains(outer, place)
  claim not is_inside(inner, place)

  open = lifted(place)
  lift_opens(outer, place)
  clear_ends_are_alike(outer, inner, place, open)
  if every i in 0..outer.size { not crosses_ray(outer, i, open) } {
    free_ray_is_outside(outer, inner, open)
    return
  }

  west = Place { ..place, x: -(1 << 32) * place.scale }
  prove every i in 0..outer.size {
    not is_on_edge(previous(outer, i), outer[i], west)
      and (crosses_ray(outer, i, lifted(west)) or not crosses_ray(outer, i, open))
  } by {
    edge_from_afar(previous(outer, i), outer[i], lifted(west))
  }

  // The far west is in the open too, and is inside neither polygon.
  lift_opens(outer, west)
  count_from_afar(outer, outer.size, lifted(west))
  count_from_afar(inner, inner.size, lifted(west))

  is_like_a_rail(outer, inner, open)
  is_like_a_rail(outer, inner, lifted(west))
  rails_are_opposite(outer, open.scale)
}

pub proof fn border_decides(outer: [Point], inner: [Point]) {
  require outer.size >= 3, is_simple(outer), inner.size > 0, contains_border(outer, inner)
  claim lies_within(inner, outer)

  prove every place: Place {
    if contains(inner, place) { contains(outer, place) }
  } by {
    is_not_stray(outer, inner, place)
  }
}
