// If a place is off an edge, a line fences it off, and a slight nudge doesn't take it over that.
// The grid is bounded, so fixed numbers can say what's slight.
part of plane

// A nudge moves a place by at most this many steps, each at most 1 / `fineness()` of its own.
const max_offset = 1 << 34
spec fn fineness() -> Int { 1 << 72 }

// No nudge adds more than this to a fence's `side`.
spec fn max_lean() -> Int { 1 << 67 }

spec data Offset { x: Int, y: Int }
  where -max_offset <= x <= max_offset and -max_offset <= y <= max_offset

// The place at a finer scale, and moved by a few of that scale's steps.
spec fn nudged(place: Place, offset: Offset, factor: Int) -> Place {
  require factor > 0

  Place {
    x: factor * place.x + offset.x,
    y: factor * place.y + offset.y,
    scale: factor * place.scale,
  }
}

spec fn Line.lean(self, offset: Offset) -> Int { @per_x * offset.x + @per_y * offset.y }

spec fn Line.is_gentle(self) -> Bool {
  -(1 << 32) <= @per_x <= 1 << 32 and -(1 << 32) <= @per_y <= 1 << 32
}

proof fn nudge_is_slight(line: Line, place: Place, offset: Offset, factor: Int) {
  spec side = line.side(nudged(place, offset, factor))

  require line.is_gentle(), factor >= fineness()

  claim -max_lean() <= line.lean(offset) <= max_lean()
  claim if line.side(place) == 0 { side == line.lean(offset) }
  claim if line.side(place) > 0 { side > max_lean() }
  claim if line.side(place) < 0 { side < -max_lean() }
}

// Whether none of the edge is on the line's positive side.
spec fn Line.fences_off(self, a: Point, b: Point) -> Bool {
  @is_gentle() and @side(at(a)) <= 0 and @side(at(b)) <= 0
}

proof fn fence_keeps_off(line: Line, a: Point, b: Point, p: Place, q: Place) {
  require line.fences_off(a, b), line.side(p) > 0, line.side(q) > 0
  claim avoids(a, b, p, q)

  prove every weights: Weights { not is_on_edge(a, b, mix(p, q, weights)) } by {
    prove line.side(mix(p, q, weights))
      == weights.first * line.side(p) + weights.second * line.side(q)
    side_follows_ends(line, a, b, mix(p, q, weights))
  }
}

// The edge's own line if that will do, or else a side of the box around it.
spec fn fence(a: Point, b: Point, place: Place) -> Line {
  if turn(a, b, place) > 0 { return line_through(a, b) }
  if turn(a, b, place) < 0 { return line_through(b, a) }
  if east(a, place) > 0 and east(b, place) > 0 {
    return Line { per_x: 1, per_y: 0, base: 0 - max(a.x, b.x) }
  }

  if east(a, place) < 0 and east(b, place) < 0 {
    return Line { per_x: -1, per_y: 0, base: min(a.x, b.x) }
  }

  if north(a, place) > 0 { return Line { per_x: 0, per_y: 1, base: 0 - max(a.y, b.y) } }
  Line { per_x: 0, per_y: -1, base: min(a.y, b.y) }
}

proof fn place_is_fenced(a: Point, b: Point, place: Place) {
  require not is_on_edge(a, b, place)
  claim fence(a, b, place).fences_off(a, b), fence(a, b, place).side(place) > 0
}

// Whether two edges have no place in common.
spec fn are_apart(a: Point, b: Point, c: Point, d: Point) -> Bool {
  not do_cross(a, b, c, d)
    and not is_on_edge(a, b, at(c))
    and not is_on_edge(a, b, at(d))
    and not is_on_edge(c, d, at(a))
    and not is_on_edge(c, d, at(b))
}

// A line that fences the edge from `a` to `b` off from both `c` and `d`.
spec fn fence_between(a: Point, b: Point, c: Point, d: Point) -> Line {
  if sign(turn(a, b, at(c))) == sign(turn(a, b, at(d))) { return fence(a, b, at(c)) }
  line = if turn(c, d, at(a)) > 0 { line_through(d, c) } else { line_through(c, d) }
  Line { ..line, base: line.base + 1 }
}

// If the line through `c` and `d` reaches the edge, whichever of them is in line with it is on it.
proof fn end_touches(a: Point, b: Point, c: Point, d: Point) {
  require not same_sign(turn(c, d, at(a)), turn(c, d, at(b))),
    turn(a, b, at(c)) != turn(a, b, at(d))
  claim if turn(a, b, at(c)) == 0 { is_on_edge(a, b, at(c)) }
  claim if turn(a, b, at(d)) == 0 { is_on_edge(a, b, at(d)) }

  prove across(at(c), at(d), a) == turn(c, d, at(a)), across(at(c), at(d), b) == turn(c, d, at(b))

  weights = meeting(a, b, at(c), at(d))
  if turn(a, b, at(c)) == 0 {
    meets_unless_it_misses(a, b, at(c), at(d))
    edge_ignores_scale(a, b, at(c), weights.first)
  } else if turn(a, b, at(d)) == 0 {
    prove mix(at(c), at(d), weights) == rescaled(at(d), weights.second)
    edge_ignores_scale(a, b, at(d), weights.second)
  }
}

proof fn edge_in_line_is_fenced(a: Point, b: Point, c: Point, d: Point) {
  require a != b, are_apart(a, b, c, d), turn(a, b, at(c)) == 0, turn(a, b, at(d)) == 0
  claim fence(a, b, at(c)).side(at(d)) > 0

  shares_line(a, b, c, d, at(a))
  shares_line(a, b, c, d, at(b))
  order_in_line(a, b, at(c))
  order_in_line(a, b, at(d))
  order_in_line(c, d, at(a))
  order_in_line(c, d, at(b))
}

proof fn edge_is_fenced(a: Point, b: Point, c: Point, d: Point) {
  spec line = fence_between(a, b, c, d)

  require a != b, are_apart(a, b, c, d)

  claim line.fences_off(a, b), line.side(at(c)) > 0, line.side(at(d)) > 0

  (turn_a, turn_b, turn_c, turn_d) =
    (turn(c, d, at(a)), turn(c, d, at(b)), turn(a, b, at(c)), turn(a, b, at(d)))
  if turn_c == 0 and turn_d == 0 {
    edge_in_line_is_fenced(a, b, c, d)
  } else if sign(turn_c) != sign(turn_d) {
    if not same_sign(turn_a, turn_b) {
      end_touches(a, b, c, d)
      end_touches(c, d, a, b)
    }

    prove same_sign(turn_a, turn_b)
  }
}

// A path between nudged places avoids the edge, if each was past the fence or is nudged past it.
proof fn nudges_avoid(
  line: Line,
  a: Point,
  b: Point,
  p: Place,
  q: Place,
  p_offset: Offset,
  q_offset: Offset,
  factor: Int,
) {
  require line.fences_off(a, b), factor >= fineness()
  require line.side(p) > 0 or (line.side(p) == 0 and line.lean(p_offset) > 0)
  require line.side(q) > 0 or (line.side(q) == 0 and line.lean(q_offset) > 0)
  claim avoids(a, b, nudged(p, p_offset, factor), nudged(q, q_offset, factor))

  nudge_is_slight(line, p, p_offset, factor)
  nudge_is_slight(line, q, q_offset, factor)
  fence_keeps_off(line, a, b, nudged(p, p_offset, factor), nudged(q, q_offset, factor))
}
