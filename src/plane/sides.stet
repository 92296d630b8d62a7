// One of a polygon's two rails is inside it, and the other is outside.
part of plane

// If a path goes through a corner, between its two edges, it has crossed the border once.
proof fn corner_counts_once(before: Point, corner: Point, after: Point, p: Place, q: Place) {
  require turn(before, corner, p) > 0, turn(before, corner, q) < 0
  require turn(corner, after, p) > 0, turn(corner, after, q) < 0
  require across(p, q, before) < 0, across(p, q, corner) == 0, across(p, q, after) > 0
  claim ((is_on_ray(before, corner, p) != is_on_ray(before, corner, q))
      != (is_on_ray(corner, after, p) != is_on_ray(corner, after, q)))
    == (is_swept(p, q, before) == is_swept(p, q, after))

  signs_are_tied(before, corner, p, q)
  signs_are_tied(corner, after, p, q)
  take_signs(
    -east(before, p),
    drop(p, q),
    north(before, p),
    run(p, q),
    across(p, q, before),
    p.scale,
  )
  take_signs(-east(after, p), drop(p, q), north(after, p), run(p, q), across(p, q, after), p.scale)
}

// The path between a corner's two posts is such a path.
proof fn posts_flank_corner(before: Point, corner: Point, after: Point, factor: Int) {
  spec p = nudged(at(corner), aside(before, corner, after, :left), factor)
  spec q = nudged(at(corner), aside(before, corner, after, :right), factor)

  require is_proper(before, corner, after), factor >= fineness()

  claim turn(before, corner, p) > 0, turn(before, corner, q) < 0
  claim turn(corner, after, p) > 0, turn(corner, after, q) < 0
  claim across(p, q, before) < 0, across(p, q, corner) == 0, across(p, q, after) > 0

  (left, right) = (aside(before, corner, after, :left), aside(before, corner, after, :right))
  aside_leans(before, corner, after, :left)
  prove right.x == -left.x and right.y == -left.y
  flanks_corner(before, corner, after, left, factor)
}

proof fn flanks_corner(before: Point, corner: Point, after: Point, offset: Offset, factor: Int) {
  spec p = nudged(at(corner), offset, factor)
  spec q = nudged(at(corner), Offset { x: -offset.x, y: -offset.y }, factor)
  spec (first, second) =
    (line_through(before, corner).lean(offset), line_through(corner, after).lean(offset))

  require factor > 0

  claim turn(before, corner, p) == first, turn(before, corner, q) == -first
  claim turn(corner, after, p) == second, turn(corner, after, q) == -second
  claim across(p, q, before) == -2 * factor * first,
    across(p, q, corner) == 0,
    across(p, q, after) == 2 * factor * second
}

proof fn rails_are_opposite(corners: [Point], factor: Int) {
  spec (p, q) = (post(corners, 0, :left, factor), post(corners, 0, :right, factor))

  require is_polygon(corners), factor >= fineness()

  claim is_odd(corners, corners.size, p) != is_odd(corners, corners.size, q)

  (before, corner, after) = (previous(corners, 0), corners[0], corners[1])
  (left, right) = (offset_at(corners, 0, :left), offset_at(corners, 0, :right))
  prove every j in 2..corners.size { misses(previous(corners, j), corners[j], p, q) } by {
    (a, b) = (previous(corners, j), corners[j])
    place_is_fenced(a, b, at(corner))
    nudges_avoid(fence(a, b, at(corner)), a, b, at(corner), at(corner), left, right, factor)
    avoiding_misses(a, b, p, q)
  }

  ends_cancel(corners, 2, corners.size, p, q)

  corner_is_proper(corners, 0)
  posts_flank_corner(before, corner, after, factor)
  corner_counts_once(before, corner, after, p, q)
  prove is_odd(corners, 2, p) == (is_on_ray(before, corner, p) != is_on_ray(corner, after, p))
  prove is_odd(corners, 2, q) == (is_on_ray(before, corner, q) != is_on_ray(corner, after, q))
}
