// Areas on the integer grid.
must not panic

import bytes { Bytes }

pub const max_corners = 256

pub data Point { x: i32, y: i32 }

pub type Polygon { pub readonly corners: List<Point> } where 3 <= corners.size <= max_corners

pub Polygon is Bytes

// Returns none if there are too few or too many corners.
pub fn Polygon.of(corners: [Point]) -> Polygon? {
  if 3 <= corners.size <= max_corners { Polygon { corners } } else { none }
}
