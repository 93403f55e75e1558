// Where the visitor is looking.
import extra/gestures { Motion }
import ../rules/camera { Camera }
import ../rules/plane { Point }

pub var frame = Camera {}

pub fn resize(size: Point) { @frame.resize(size) }

pub fn follow(motion: Motion) {
  to = Point(motion.x, motion.y)
  @frame.drag(to - Point(motion.dx, motion.dy), to, motion.scale)
}

pub fn zoom_by(growth: F64) {
  follow(Motion { x: @frame.size.x / 2.0, y: @frame.size.y / 2.0, scale: growth })
}

pub fn slide_to(x: F64) {
  place = Point(x, @frame.center.y)
  @frame.look_at(place)
}
