// Footprints, pressed into the ground.
import browser
import ../rules/camera { Camera }
import ../rules/print { Print }
import ../rules/notebook { Marks, Tag }
import ./pen { Pen, fill, polygon, stroke }

// Prints are painted in their order, and each has a solid floor, so a later one hides whatever it
// landed on. That goes for the chalk in the earlier one too.
pub fn paint_prints(pen: Pen, camera: Camera, prints: [Print], marks: Marks) {
  for index, print in prints {
    if camera.shows(print.place(), margin: print.length) {
      paint_print(pen, print, marks.tags.get(index))
    }
  }
}

fn paint_print(pen: Pen, print: Print, tag: Tag?) {
  edge = polygon(print.edge())
  depth = print.length * (if print.foot is none { 0.06 } else { 0.045 })
  (wall, floor) = if print.foot is none { ("#806646", "#a58a65") } else { ("#38271a", "#7d6144") }

  // The foot squeezed up a rim of mud, which catches the sun.
  stroke(pen, edge, "#3f2a1420", 0.2 * print.length, drop: 0.5 * depth)
  if print.foot is not none {
    stroke(pen, edge, "#d6bf9add", 0.1 * print.length, drop: -0.2 * depth)
  }

  fill(pen, edge, "#fff2d4b0", drop: 0.5 * depth)
  fill(pen, edge, wall)

  pen.save()
  pen.clip(edge)
  fill(pen, edge, "{floor}70", drop: 0.7 * depth)
  fill(pen, edge, floor, drop: 1.3 * depth)
  if tag is some(chalk) { fill(pen, edge, "{chalk.color}c8", drop: 0.7 * depth) }
  pen.restore()
}
