// A place on an edge is on the same side of any line as the edge's ends.
part of plane

// The places at which x * `per_x` + y * `per_y` + `base` is 0.
spec data Line { per_x: Int, per_y: Int, base: Int }

// Its sign says which side of the line the place is on.
spec fn Line.side(self, place: Place) -> Int {
  @per_x * place.x + @per_y * place.y + @base * place.scale
}

spec fn line_through(a: Point, b: Point) -> Line {
  Line { per_x: a.y - b.y, per_y: b.x - a.x, base: a.x * b.y - b.x * a.y }
}

spec fn is_at(point: Point, place: Place) -> Bool {
  east(point, place) == 0 and north(point, place) == 0
}

proof fn side_is_turn(a: Point, b: Point, place: Place) {
  claim line_through(a, b).side(place) == turn(a, b, place)
}

proof fn side_follows_ends(line: Line, a: Point, b: Point, place: Place) {
  spec (side_a, side_b, side) = (line.side(at(a)), line.side(at(b)), line.side(place))

  require is_on_edge(a, b, place)

  claim if side_a <= 0 and side_b <= 0 { side <= 0 }
  claim if side == 0 and not is_at(a, place) and not is_at(b, place) {
    (side_a == 0 and side_b == 0) or opposite_signs(side_a, side_b)
  }

  take_signs(east(a, place), side_b, east(b, place), side_a, b.x - a.x, side)
  take_signs(north(a, place), side_b, north(b, place), side_a, b.y - a.y, side)
  order_in_line(a, b, place)
}

// So edges can't cross if one is wholly north of the other.
pub proof fn crossing_edges_overlap(a: Point, b: Point, c: Point, d: Point) {
  require do_cross(a, b, c, d)
  claim min(c.y, d.y) <= max(a.y, b.y), min(a.y, b.y) <= max(c.y, d.y)

  (turn_a, turn_b, turn_c, turn_d) =
    (turn(c, d, at(a)), turn(c, d, at(b)), turn(a, b, at(c)), turn(a, b, at(d)))
  (low, high) = (min(a.y, b.y), max(a.y, b.y))
  prove turn_b * (a.y - low) - turn_a * (b.y - low) == turn_c * (d.y - low) - turn_d * (c.y - low)
  prove turn_b * (a.y - high) - turn_a * (b.y - high)
    == turn_c * (d.y - high) - turn_d * (c.y - high)
  prove turn_b - turn_a == turn_c - turn_d
}

// ## Along a line

// Points are ordered by x and then by y, which puts those on any one line in order along it.
pub spec fn is_before(a: Point, b: Point) -> Bool { a.x < b.x or (a.x == b.x and a.y < b.y) }

// It's positive if the place comes after the point in that order.
spec fn past(point: Point, place: Place) -> Int {
  if east(point, place) != 0 { east(point, place) } else { north(point, place) }
}

proof fn order_is_kept(a: Point, b: Point, place: Place) {
  claim sign(east(a, place) - east(b, place)) == sign(b.x - a.x)
  claim sign(north(a, place) - north(b, place)) == sign(b.y - a.y)
}

proof fn order_in_line(a: Point, b: Point, place: Place) {
  require turn(a, b, place) == 0
  claim sign(east(a, place) - east(b, place)) == sign(b.x - a.x)
  claim sign(north(a, place) - north(b, place)) == sign(b.y - a.y)
  claim product_sign(b.x - a.x, north(a, place)) == product_sign(b.y - a.y, east(a, place))
  claim product_sign(b.x - a.x, north(b, place)) == product_sign(b.y - a.y, east(b, place))

  take_signs(b.x - a.x, north(b, place), b.y - a.y, east(b, place), 0, 0)
}

proof fn on_edge_by_order(a: Point, b: Point, place: Place) {
  require turn(a, b, place) == 0
  claim is_on_edge(a, b, place) == not same_sign(past(a, place), past(b, place))

  order_in_line(a, b, place)
}

// Two points of a line are in line with every place on it.
proof fn shares_line(from: Point, to: Point, a: Point, b: Point, place: Place) {
  require from != to
  require turn(from, to, at(a)) == 0, turn(from, to, at(b)) == 0, turn(from, to, place) == 0
  claim turn(a, b, place) == 0

  take_signs(to.x - from.x, turn(a, b, place), 0, 0, 0, 0)
  take_signs(to.y - from.y, turn(a, b, place), 0, 0, 0, 0)
}
