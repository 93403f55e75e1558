// Footprints, pressed into the ground.
import browser
import ../rules/camera { Camera }
import ../rules/print { Print }
import ../rules/notebook { Marks, Tag }
import ./pen { Pen, fill, polygon, stroke }

// No chalk is near this color.
pub const glow = "#00fff0"
const glow_edge = "#0b2b2b"

// Prints are painted in their order, and each has a solid floor, so a later one hides whatever it
// landed on. That goes for the chalk in the earlier one too, and for its glow.
pub fn paint_prints(pen: Pen, camera: Camera, prints: [Print], marks: Marks, glowing: [Size] = []) {
  for index, print in prints {
    if camera.shows(print.place(), margin: print.length) {
      tag = marks.tags.get(index)
      if glowing.has(index) { paint_glowing(pen, print, tag) } else { paint_print(pen, print, tag) }
      for under in glowing {
        if under < index {
          trace_through(pen, print, prints[under], 1.0 / camera.scale())
        }
      }
    }
  }
}

// Little may show of a glowing print, so its outline is drawn across any that lies on it.
// `pixel` is the width of one in meters.
fn trace_through(pen: Pen, over: Print, under: Print, pixel: F64) {
  if not over.is_near(under) { return }

  edge = polygon(under.edge())
  pen.save()
  pen.clip(polygon(over.edge()))
  stroke(pen, edge, glow_edge, 3.5 * pixel)
  stroke(pen, edge, glow, 2.0 * pixel)
  pen.restore()
}

// The glow fills the print, so any chalk that she has given it goes round the rim.
fn paint_glowing(pen: Pen, print: Print, tag: Tag?) {
  edge = polygon(print.edge())
  for width in [0.55, 0.4] { stroke(pen, edge, "{glow}38", width * print.length) }
  if tag is some(chalk) { stroke(pen, edge, chalk.color, 0.32 * print.length) }
  stroke(pen, edge, glow_edge, 0.1 * print.length)
  fill(pen, edge, glow)
}

fn paint_print(pen: Pen, print: Print, tag: Tag?) {
  edge = polygon(print.edge())
  depth = print.length * (if print.foot is none { 0.06 } else { 0.045 })
  (wall, floor) = if print.foot is none { ("#806646", "#a58a65") } else { ("#38271a", "#7d6144") }

  // The foot squeezed up a rim of mud, which catches the sun.
  stroke(pen, edge, "#3f2a1420", 0.2 * print.length, drop: 0.5 * depth)
  if print.foot is not none {
    stroke(pen, edge, "#d6bf9add", 0.1 * print.length, drop: -0.2 * depth)
  }

  fill(pen, edge, "#fff2d4b0", drop: 0.5 * depth)
  fill(pen, edge, wall)

  pen.save()
  pen.clip(edge)
  fill(pen, edge, "{floor}70", drop: 0.7 * depth)
  fill(pen, edge, floor, drop: 1.3 * depth)
  if tag is some(chalk) { fill(pen, edge, "{chalk.color}c8", drop: 0.7 * depth) }
  pen.restore()
}
