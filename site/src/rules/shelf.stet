// The ground where it all happens, in meters. The old lake lay along its top edge.
import ./plane { Point }

pub const length = 56.0
pub const width = 8.0

// How far across the shelf the lake reached.
pub fn shore_at(x: F64) -> F64 {
  1.5 + 0.16 * (x * 0.31).sin() + 0.07 * (x * 0.83 + 1.0).sin()
}

pub fn holds(point: Point, margin: F64 = 0.0) -> Bool {
  margin <= point.x <= length - margin and margin <= point.y <= width - margin
}
