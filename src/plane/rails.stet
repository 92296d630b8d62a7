// What follows from a border that doesn't cross or touch itself.
part of plane

spec fn next(corners: [Point], index: Int) -> Point {
  require 0 <= index < corners.size

  corners[next_index(corners, index)]
}

// Whether neither of the edges at `corner` is empty or doubles back over the other.
spec fn is_proper(before: Point, corner: Point, after: Point) -> Bool {
  not is_on_edge(before, corner, at(after)) and not is_on_edge(corner, after, at(before))
}

pub proof fn corner_is_proper(corners: [Point], index: Int) {
  require corners.size >= 3, is_simple(corners), 0 <= index < corners.size
  claim is_proper(previous(corners, index), corners[index], next(corners, index))
  claim corners[index] != next(corners, index)

  prove previous(corners, next_index(corners, index)) == corners[index]
  prove is_on_edge(previous(corners, index), corners[index], at(corners[index]))
}
