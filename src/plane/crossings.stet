// An edge that crosses a simple border goes outside the polygon, since it crosses both rails.
part of plane

// From a point that's off an edge's line, its posts are in the same order as its ends.
proof fn posts_keep_order(a: Point, b: Point, a_offset: Offset, b_offset: Offset, point: Point) {
  spec (p, q) = (nudged(at(a), a_offset, fineness()), nudged(at(b), b_offset, fineness()))

  require turn(a, b, at(point)) != 0

  claim same_sign(across(p, q, point), turn(a, b, at(point)))

  leans = line_through(point, a).lean(b_offset) - line_through(point, b).lean(a_offset)
  rest = a_offset.x * b_offset.y - a_offset.y * b_offset.x
  prove across(p, q, point) == fineness() * (fineness() * turn(a, b, at(point)) + leans) + rest
  nudge_is_slight(line_through(point, a), at(point), b_offset, fineness())
  nudge_is_slight(line_through(point, b), at(point), a_offset, fineness())
  prove -fineness() < rest < fineness()
}

proof fn crosses_rail(
  a: Point,
  b: Point,
  a_offset: Offset,
  b_offset: Offset,
  from: Point,
  to: Point,
) {
  require do_cross(from, to, a, b)
  claim not misses(
    from,
    to,
    nudged(at(a), a_offset, fineness()),
    nudged(at(b), b_offset, fineness()),
  )

  posts_keep_order(a, b, a_offset, b_offset, from)
  posts_keep_order(a, b, a_offset, b_offset, to)
  nudge_is_slight(line_through(from, to), at(a), a_offset, fineness())
  nudge_is_slight(line_through(from, to), at(b), b_offset, fineness())
  side_is_turn(from, to, at(a))
  side_is_turn(from, to, at(b))
}

pub proof fn crossing_edge_leaves(corners: [Point], index: Int, from: Point, to: Point) {
  require corners.size >= 3, is_simple(corners), 0 <= index < corners.size
  require do_cross(from, to, previous(corners, index), corners[index])
  claim not contains_edge(corners, from, to)

  rails_are_opposite(corners, fineness())
  hand: Hand = if is_inside(corners, post(corners, 0, :left, fineness())) { :right } else { :left }
  earlier = previous_index(corners, index)
  (start, end) = (post(corners, earlier, hand, fineness()), post(corners, index, hand, fineness()))
  posts_are_alike(corners, corners, earlier, hand, fineness())

  crosses_rail(
    corners[earlier],
    corners[index],
    offset_at(corners, earlier, hand),
    offset_at(corners, index, hand),
    from,
    to,
  )
  weights = meeting(from, to, start, end)
  meets_unless_it_misses(from, to, start, end)
  rail_is_clear(corners, index, hand, fineness())
  part_is_clear(corners, start, end, weights)
  clear_path_stays(corners, start, mix(start, end, weights))

  // So the place where the edge meets the outer rail is outside.
  prove not contains(corners, mix(start, end, weights))
}
