// Why `Polygon.has_segment` only has to try the middle of each piece of a segment.
part of plane

pub spec fn middle(a: Point, b: Point) -> Place { Place { x: a.x + b.x, y: a.y + b.y, scale: 2 } }

pub proof fn middle_is_on_edge(from: Point, to: Point, a: Point, b: Point) {
  require is_on_edge(from, to, at(a)), is_on_edge(from, to, at(b))
  claim is_on_edge(from, to, middle(a, b))

  prove turn(from, to, middle(a, b)) == turn(from, to, at(a)) + turn(from, to, at(b))
}

// Whether the edge from `a` to `b` neither crosses the segment nor ends between `start` and `end`.
spec fn spares(a: Point, b: Point, from: Point, to: Point, start: Point, end: Point) -> Bool {
  not do_cross(from, to, a, b)
    and not (is_on_edge(from, to, at(a)) and is_before(start, a) and is_before(a, end))
    and not (is_on_edge(from, to, at(b)) and is_before(start, b) and is_before(b, end))
}

// Whether `start` and `end` are two points of the segment, in order.
spec fn is_piece(from: Point, to: Point, start: Point, end: Point) -> Bool {
  is_on_edge(from, to, at(start)) and is_on_edge(from, to, at(end)) and is_before(start, end)
}

spec fn is_on_piece(from: Point, to: Point, start: Point, end: Point, place: Place) -> Bool {
  turn(from, to, place) == 0 and past(start, place) >= 0 and past(end, place) <= 0
}

// Such an edge can only meet the piece between its ends by running along all of it.
proof fn meets_all_of_piece(
  a: Point,
  b: Point,
  from: Point,
  to: Point,
  start: Point,
  end: Point,
  met: Place,
  place: Place,
) {
  require is_piece(from, to, start, end), spares(a, b, from, to, start, end)
  require turn(from, to, met) == 0, past(start, met) > 0, past(end, met) < 0, is_on_edge(a, b, met)
  require is_on_piece(from, to, start, end, place)
  claim is_on_edge(a, b, place)

  is_inside_segment(from, to, start, end, met)
  end_is_outside_piece(a, from, to, start, end, met)
  end_is_outside_piece(b, from, to, start, end, met)
  cross_or_share_line(from, to, a, b, met)
  shares_line(from, to, a, b, place)
  prove not (is_before(start, a) and is_before(a, end)) by { on_edge_by_order(from, to, at(a)) }
  prove not (is_before(start, b) and is_before(b, end)) by { on_edge_by_order(from, to, at(b)) }
  on_edge_by_order(a, b, met)
  ranks_agree(a, start, end, met)
  ranks_agree(b, start, end, met)
  ranks_agree(a, start, end, place)
  ranks_agree(b, start, end, place)
}

// Where a point comes in the order, compared with a place between `start` and `end`.
proof fn ranks_agree(point: Point, start: Point, end: Point, place: Place) {
  require past(start, place) >= 0, past(end, place) <= 0
  claim if not is_before(start, point) {
    past(point, place) >= 0 and (past(point, place) > 0 or past(start, place) == 0)
  }

  claim if not is_before(point, end) {
    past(point, place) <= 0 and (past(point, place) < 0 or past(end, place) == 0)
  }
}

proof fn is_inside_segment(from: Point, to: Point, start: Point, end: Point, place: Place) {
  require is_piece(from, to, start, end)
  require turn(from, to, place) == 0, past(start, place) > 0, past(end, place) < 0
  claim is_on_edge(from, to, place), not is_at(from, place), not is_at(to, place)

  on_edge_by_order(from, to, at(start))
  on_edge_by_order(from, to, at(end))
  ranks_agree(from, start, end, place)
  ranks_agree(to, start, end, place)
}

// A corner that's at a place inside the piece would itself be between the piece's ends.
proof fn end_is_outside_piece(
  point: Point,
  from: Point,
  to: Point,
  start: Point,
  end: Point,
  place: Place,
) {
  require is_piece(from, to, start, end)
  require turn(from, to, place) == 0, past(start, place) > 0, past(end, place) < 0
  claim if is_at(point, place) {
    is_on_edge(from, to, at(point)) and is_before(start, point) and is_before(point, end)
  }

  if is_at(point, place) {
    ranks_agree(point, start, end, place)
    is_inside_segment(from, to, start, end, at(point))
  }
}

// Two edges that meet away from their ends either cross or lie on one line.
proof fn cross_or_share_line(from: Point, to: Point, a: Point, b: Point, met: Place) {
  require is_on_edge(from, to, met), not is_at(from, met), not is_at(to, met)
  require is_on_edge(a, b, met), not is_at(a, met), not is_at(b, met)
  claim do_cross(from, to, a, b) or (turn(from, to, at(a)) == 0 and turn(from, to, at(b)) == 0)

  side_follows_ends(line_through(from, to), a, b, met)
  side_follows_ends(line_through(a, b), from, to, met)
}

proof fn path_to_middle_avoids(
  a: Point,
  b: Point,
  from: Point,
  to: Point,
  start: Point,
  end: Point,
  place: Place,
) {
  require is_piece(from, to, start, end), spares(a, b, from, to, start, end)
  require is_on_piece(from, to, start, end, place), not is_on_edge(a, b, place)
  claim avoids(a, b, place, middle(start, end))

  prove every weights: Weights {
    not is_on_edge(a, b, mix(place, middle(start, end), weights))
  } by {
    met = mix(place, middle(start, end), weights)
    if weights.second == 0 {
      edge_ignores_scale(a, b, place, weights.first)
    } else {
      toward_middle(from, to, start, end, place, weights)
      meets_all_of_piece(a, b, from, to, start, end, met, place)
    }
  }
}

// Any step toward the middle of a piece is strictly between its ends.
proof fn toward_middle(
  from: Point,
  to: Point,
  start: Point,
  end: Point,
  place: Place,
  weights: Weights,
) {
  spec met = mix(place, middle(start, end), weights)

  require is_piece(from, to, start, end),
    is_on_piece(from, to, start, end, place),
    weights.second > 0

  claim turn(from, to, met) == 0, past(start, met) > 0, past(end, met) < 0

  prove turn(from, to, middle(start, end)) == turn(from, to, at(start)) + turn(from, to, at(end))
  mix_is_linear(from, to, place, middle(start, end), weights)
  mix_is_linear(start, end, place, middle(start, end), weights)
}

// Whether `stops` are the segment's ends and the corners that it passes through, in order.
pub spec fn are_stops(corners: [Point], from: Point, to: Point, stops: [Point]) -> Bool {
  stops.has(from)
    and stops.has(to)
    and (every stop in stops { is_on_edge(from, to, at(stop)) })
    and (every corner in corners { stops.has(corner) or not is_on_edge(from, to, at(corner)) })
    and (every j in 0..stops.size {
      every i in 0..j { not is_before(stops[j], stops[i]) }
    })
}

pub spec fn is_uncrossed(corners: [Point], from: Point, to: Point) -> Bool {
  every i in 0..corners.size { not do_cross(from, to, previous(corners, i), corners[i]) }
}

// The place is on some piece up to stop `last`, where it's on the border or has a clear path to the
// middle.
proof fn middles_decide_up_to(
  corners: [Point],
  from: Point,
  to: Point,
  stops: [Point],
  last: Int,
  place: Place,
) {
  require corners.size > 0, is_uncrossed(corners, from, to), are_stops(corners, from, to, stops)
  require every i in 1..stops.size { contains(corners, middle(stops[i - 1], stops[i])) }
  require 0 < last < stops.size,
    is_before(stops[0], stops[last]),
    is_on_piece(from, to, stops[0], stops[last], place)
  decreases last
  claim contains(corners, place)

  (start, end) = (stops[last - 1], stops[last])
  if past(start, place) <= 0 and is_before(stops[0], start) {
    middles_decide_up_to(corners, from, to, stops, last - 1, place)
  } else if not is_on_border(corners, place) {
    prove every i in 0..corners.size {
      avoids(previous(corners, i), corners[i], place, middle(start, end))
    } by {
      path_to_middle_avoids(previous(corners, i), corners[i], from, to, start, end, place)
    }

    clear_path_stays(corners, place, middle(start, end))
  }
}

pub proof fn middles_decide(corners: [Point], from: Point, to: Point, stops: [Point]) {
  require corners.size > 0,
    from != to,
    is_uncrossed(corners, from, to),
    are_stops(corners, from, to, stops)
  require every i in 1..stops.size { contains(corners, middle(stops[i - 1], stops[i])) }
  claim contains_edge(corners, from, to)

  prove every place: Place {
    if is_on_edge(from, to, place) { contains(corners, place) }
  } by {
    (first, last) = (stops[0], stops[stops.size - 1])
    prove not is_before(from, first),
      not is_before(to, first),
      not is_before(last, from),
      not is_before(last, to)
    on_edge_by_order(from, to, place)
    order_is_kept(first, last, place)
    middles_decide_up_to(corners, from, to, stops, stops.size - 1, place)
  }
}
