// A simple border has a rail on each side, which follows it all the way around without touching
// it.
part of plane

spec fn next(corners: [Point], index: Int) -> Point {
  require 0 <= index < corners.size

  corners[next_index(corners, index)]
}

// Whether neither of the edges at `corner` is empty or doubles back over the other.
spec fn is_proper(before: Point, corner: Point, after: Point) -> Bool {
  not is_on_edge(before, corner, at(after)) and not is_on_edge(corner, after, at(before))
}

pub proof fn corner_is_proper(corners: [Point], index: Int) {
  require corners.size >= 3, is_simple(corners), 0 <= index < corners.size
  claim is_proper(previous(corners, index), corners[index], next(corners, index))
  claim corners[index] != next(corners, index)
}

pub proof fn has_no_repeats(corners: [Point]) {
  require corners.size >= 3, is_simple(corners)
  claim corners.deduped() == corners
  claim corners[corners.size - 1] != corners[0]

  prove every i in 1..corners.size { corners[i - 1] != corners[i] }

  prove every n in 0..=corners.size { corners[..n].deduped() == corners[..n] }

  corner_is_proper(corners, corners.size - 1)
}

spec type Hand = left | right

// The edge's line, with that hand as its positive side.
spec fn facing(a: Point, b: Point, hand: Hand) -> Line {
  if hand is :left { line_through(a, b) } else { line_through(b, a) }
}

proof fn facing_is_turn(a: Point, b: Point, hand: Hand, place: Place) {
  spec line = facing(a, b, hand)
  claim line.side(place) == if hand is :left { turn(a, b, place) } else { -turn(a, b, place) }
  claim line.is_gentle(), line.side(at(a)) == 0, line.side(at(b)) == 0
}

// No post is more steps than this to the north or the south of its corner.
spec fn max_aside() -> Int { (1 << 33) - 1 }

// A direction from the corner that's to one hand of both of its edges.
spec fn aside(before: Point, corner: Point, after: Point, hand: Hand) -> Offset {
  bend = turn(before, corner, at(after))
  (x, y) = if bend > 0 {
    (before.x + after.x - 2 * corner.x, before.y + after.y - 2 * corner.y)
  } else if bend < 0 {
    (2 * corner.x - before.x - after.x, 2 * corner.y - before.y - after.y)
  } else {
    (corner.y - after.y, after.x - corner.x)
  }

  if hand is :left { Offset { x, y } } else { Offset { x: -x, y: -y } }
}

proof fn aside_leans(before: Point, corner: Point, after: Point, hand: Hand) {
  spec offset = aside(before, corner, after, hand)

  require is_proper(before, corner, after)

  claim facing(before, corner, hand).lean(offset) > 0, facing(corner, after, hand).lean(offset) > 0

  bend = turn(before, corner, at(after))
  (first, second) =
    (facing(before, corner, hand).lean(offset), facing(corner, after, hand).lean(offset))
  if bend == 0 {
    goes_straight_on(before, corner, after)
    prove first
      == (corner.x - before.x) * (after.x - corner.x) + (corner.y - before.y) * (after.y - corner.y)

    prove second
      == (after.x - corner.x) * (after.x - corner.x) + (after.y - corner.y) * (after.y - corner.y)
  } else {
    prove first == bend.abs() and second == bend.abs()
  }
}

proof fn goes_straight_on(before: Point, corner: Point, after: Point) {
  require is_proper(before, corner, after), turn(before, corner, at(after)) == 0
  claim sign(corner.x - before.x) == sign(after.x - corner.x),
    sign(corner.y - before.y) == sign(after.y - corner.y)
  claim corner != after

  order_in_line(before, corner, at(after))
  order_in_line(corner, after, at(before))
}

spec fn previous_index(corners: [Point], index: Int) -> Int {
  if index == 0 { corners.size - 1 } else { index - 1 }
}

spec fn is_polygon(corners: [Point]) -> Bool { corners.size >= 3 and is_simple(corners) }

spec fn offset_at(corners: [Point], index: Int, hand: Hand) -> Offset {
  opaque

  require 0 <= index < corners.size
  claim result.y.abs() <= max_aside()

  aside(previous(corners, index), corners[index], next(corners, index), hand)
}

// The rail's post beside a corner. It runs straight from each post to the next.
spec fn post(corners: [Point], index: Int, hand: Hand, factor: Int) -> Place {
  require 0 <= index < corners.size, factor > 0

  nudged(at(corners[index]), offset_at(corners, index, hand), factor)
}

proof fn post_leans(corners: [Point], index: Int, hand: Hand) {
  spec offset = offset_at(corners, index, hand)

  require is_polygon(corners), 0 <= index < corners.size

  claim facing(previous(corners, index), corners[index], hand).lean(offset) > 0
  claim facing(corners[index], next(corners, index), hand).lean(offset) > 0

  aside_leans(previous(corners, index), corners[index], next(corners, index), hand)
}

// The rail beside the edge from `a` to `b` avoids the edge that comes after it.
proof fn rail_avoids_next(
  a: Point,
  b: Point,
  after: Point,
  a_offset: Offset,
  b_offset: Offset,
  hand: Hand,
  factor: Int,
) {
  require factor >= fineness()
  require facing(a, b, hand).lean(a_offset) > 0, facing(a, b, hand).lean(b_offset) > 0
  require facing(b, after, hand).lean(b_offset) > 0
  claim avoids(b, after, nudged(at(a), a_offset, factor), nudged(at(b), b_offset, factor))

  facing_is_turn(a, b, hand, at(after))
  facing_is_turn(b, after, hand, at(a))
  line = if facing(a, b, hand).side(at(after)) <= 0 {
    facing(a, b, hand)
  } else {
    facing(b, after, hand)
  }

  nudges_avoid(line, b, after, at(a), at(b), a_offset, b_offset, factor)
}

// And the edge that comes before it.
proof fn rail_avoids_previous(
  before: Point,
  a: Point,
  b: Point,
  a_offset: Offset,
  b_offset: Offset,
  hand: Hand,
  factor: Int,
) {
  require factor >= fineness()
  require facing(a, b, hand).lean(a_offset) > 0, facing(a, b, hand).lean(b_offset) > 0
  require facing(before, a, hand).lean(a_offset) > 0
  claim avoids(before, a, nudged(at(a), a_offset, factor), nudged(at(b), b_offset, factor))

  facing_is_turn(a, b, hand, at(before))
  facing_is_turn(before, a, hand, at(b))
  line = if facing(a, b, hand).side(at(before)) <= 0 {
    facing(a, b, hand)
  } else {
    facing(before, a, hand)
  }

  nudges_avoid(line, before, a, at(a), at(b), a_offset, b_offset, factor)
}

// Edges that aren't neighbors have no place in common.
proof fn far_edges_are_apart(corners: [Point], i: Int, j: Int) {
  require is_polygon(corners), 0 <= i < corners.size, 0 <= j < corners.size
  require j != i, j != next_index(corners, i), j != previous_index(corners, i)
  claim are_apart(previous(corners, j), corners[j], previous(corners, i), corners[i])
  claim previous(corners, j) != corners[j]

  corner_is_proper(corners, previous_index(corners, j))
  prove previous(corners, i) == corners[previous_index(corners, i)]
  prove previous(corners, j) == corners[previous_index(corners, j)]
}

proof fn rail_is_clear(corners: [Point], index: Int, hand: Hand, factor: Int) {
  spec earlier = previous_index(corners, index)
  spec (start, end) = (post(corners, earlier, hand, factor), post(corners, index, hand, factor))

  require is_polygon(corners), 0 <= index < corners.size, factor >= fineness()

  claim is_clear(corners, start, end)

  (a, b) = (corners[earlier], corners[index])
  (a_offset, b_offset) = (offset_at(corners, earlier, hand), offset_at(corners, index, hand))
  post_leans(corners, earlier, hand)
  post_leans(corners, index, hand)
  prove every j in 0..corners.size { avoids(previous(corners, j), corners[j], start, end) } by {
    (c, d) = (previous(corners, j), corners[j])
    if j == index {
      facing_is_turn(a, b, hand, at(a))
      nudges_avoid(facing(a, b, hand), a, b, at(a), at(b), a_offset, b_offset, factor)
    } else if j == next_index(corners, index) {
      rail_avoids_next(a, b, d, a_offset, b_offset, hand, factor)
    } else if j == earlier {
      rail_avoids_previous(c, a, b, a_offset, b_offset, hand, factor)
    } else {
      far_edges_are_apart(corners, index, j)
      edge_is_fenced(c, d, a, b)
      nudges_avoid(fence_between(c, d, a, b), c, d, at(a), at(b), a_offset, b_offset, factor)
    }
  }
}
