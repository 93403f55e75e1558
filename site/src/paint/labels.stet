// Tapes, flags and rings, which are drawn in pixels so that they keep their size at any zoom.
import browser
import ../rules/animal { Gait }
import ../rules/camera { Camera }
import ../rules/notebook { Tape }
import ../rules/plane { Point, Pose }
import ../rules/print { Print }
import ../rules/shelf
import ../rules/tape { read_tape }
import ./pen { Pen, circle, fill, line, polygon, stroke }

pub const ink = "#1b1713"
const bone = "#fff6e4"

// It rings the prints that settle a question, and a clash. style.css has it too, for that clash's
// button.
pub const evidence_pink = "#ff4f93"

table gait_color(gait: Gait) -> Str {
  :walking => "#a8ece0"
  :running => "#ff9d3c"
}

pub fn paint_tape(pen: Pen, camera: Camera, prints: [Print], tape: Tape) {
  (from, to) = (prints[tape.from], prints[tape.to])
  meters = "{from.place().distance_to(to.place()).to_fixed(1)} m"
  (text, color) = match read_tape(prints, tape.from, tape.to) {
    :stride(stride) => ("{meters}, {stride.gait().name}", gait_color(stride.gait()))
    else => (meters, bone)
  }

  ends = [camera.pixel_of(from.place()), camera.pixel_of(to.place())]
  stroke(pen, line(ends), ink, 5.0)
  for end in ends { fill(pen, circle(end, 4.0), ink) }
  stroke(pen, line(ends), color, 2.5)

  // The label goes to the foot's own side, so that those of the two feet don't collide.
  middle = Pose { place: ends[0].toward(ends[1], 0.5), heading: from.pose.heading }
  paint_label(pen, middle.offset(0.0, 14.0 * (from.foot?.side.sign() else 1.0)), text, color)
}

pub fn paint_ring(pen: Pen, camera: Camera, print: Print, color: Str = bone) {
  ring = circle(camera.pixel_of(print.place()), 0.6 * print.length * camera.scale() + 4.0)
  stroke(pen, ring, "{ink}90", 4.5)
  stroke(pen, ring, color, 2.2)
}

// A diamond, so that it isn't taken for a ring.
pub fn paint_pick(pen: Pen, camera: Camera, print: Print) {
  reach = 0.85 * print.length * camera.scale() + 10.0
  corners = [Point(1.0, 0.0), Point(0.0, 1.0), Point(-1.0, 0.0), Point(0.0, -1.0)]
  diamond = polygon(corners.map(way => camera.pixel_of(print.place()) + way * reach))
  stroke(pen, diamond, ink, 6.0)
  stroke(pen, diamond, "#3ee6ff", 3.0)
}

// It's dark with a pale edge, so that it shows on any chalk.
pub fn paint_cross(pen: Pen, middle: Point) {
  arms = [Point(3.5, 3.5), Point(3.5, -3.5)].map(way => line([middle - way, middle + way]))
  for arm in arms { stroke(pen, arm, bone, 4.6) }
  for arm in arms { stroke(pen, arm, ink, 2.6) }
}

pub fn paint_flag(pen: Pen, foot: Point, letter: Str, height: F64 = 44.0) {
  top = foot - Point(0.0, height)
  cloth = polygon([
    top,
    top + Point(27.0, 0.0),
    top + Point(21.0, 9.0),
    top + Point(27.0, 18.0),
    top + Point(0.0, 18.0),
  ])
  stroke(pen, line([foot, foot + Point(0.5, 0.3) * height]), "{ink}40", 2.5)
  fill(pen, cloth, "#c8185a")
  stroke(pen, cloth, bone, 1.2)
  stroke(pen, line([foot, top]), ink, 3.5)
  stroke(pen, line([foot, top]), bone, 1.5)
  write(pen, top + Point(11.0, 9.0), letter, "#fff")
}

// Surveyors have marked off the shelf along the river's edge.
pub fn paint_distances(pen: Pen, camera: Camera) {
  for meters in 5..shelf.length.to_int_clamped() by 5 {
    at = camera.pixel_of(Point(F64(meters), shelf.width - 0.25))
    stroke(pen, line([at, at + Point(0.0, 6.0)]), "#3d2c1a", 1.5)
    write(pen, at - Point(0.0, 8.0), "{meters} m", "#3d2c1a")
  }
}

fn paint_label(pen: Pen, center: Point, text: Str, color: Str) {
  set_font(pen)
  width = pen.measure_text(text).width + 12.0
  box = Path2D()
  box.round_rect(center.x - width / 2.0, center.y - 9.0, width, 18.0, 9.0)
  fill(pen, box, "{ink}e0")
  write(pen, center, text, color)
}

fn write(pen: Pen, center: Point, text: Str, color: Str) {
  set_font(pen)
  pen.fill_style = color
  pen.fill_text(text, center.x, center.y + 0.5)
}

fn set_font(pen: Pen) {
  pen.font = "600 12px system-ui, sans-serif"
  pen.text_align = :center
  pen.text_baseline = :middle
}
