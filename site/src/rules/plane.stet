// Geometry on the ground, in meters. x runs along the shelf and y across it, down the screen.
// A heading is an angle in radians, from the x axis toward the y axis.
import math { pi, tau }

pub data Point { x: F64, y: F64 }
pub Point is vector

pub fn Point.new(x: F64, y: F64) -> Point { Point { x, y } }

pub fn Point.length(self) -> F64 { (@x * @x + @y * @y).sqrt() }
pub fn Point.distance_to(self, other: Point) -> F64 { (other - self).length() }
pub fn Point.heading_to(self, other: Point) -> F64 { (other.y - @y).atan2(other.x - @x) }
pub fn Point.toward(self, other: Point, share: F64) -> Point { self + (other - self) * share }

pub fn Point.turned(self, angle: F64) -> Point {
  (cos, sin) = (angle.cos(), angle.sin())
  Point(@x * cos - @y * sin, @x * sin + @y * cos)
}

pub fn middle_of(points: [Point]) -> Point {
  require not points.is_empty()

  Point(points.sum(point => point.x), points.sum(point => point.y)) / F64(points.size)
}

// The shortest turn from one heading to another, which is positive to the right.
pub fn turn_between(from: F64, to: F64) -> F64 { (to - from + pi).floor_mod(tau) - pi }

// Where something is, and which way it points.
pub data Pose { place: Point, heading: F64 }

pub fn Pose.offset(self, ahead: F64, right: F64) -> Point {
  @place + Point(ahead, right).turned(@heading)
}

// A point as it's seen from this pose, with x ahead and y to the right.
pub fn Pose.sees(self, point: Point) -> Point { (point - @place).turned(-@heading) }

pub fn Pose.toward(self, other: Pose, share: F64) -> Pose {
  Pose {
    place: @place.toward(other.place, share),
    heading: @heading + turn_between(@heading, other.heading) * share,
  }
}
