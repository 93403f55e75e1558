// The trails that join the visitor's tags.
import browser
import ../rules/notebook { Tag }
import ../rules/print { Foot, Print }
import ../rules/trail { Trail }
import ./pen { Pen, fill, line, polygon, stroke }

// A line goes from step to step, and a step whose print is missing or untagged is dotted in.
// `pixel` is the width of one in meters.
pub fn paint_trail(pen: Pen, trail: Trail, tag: Tag, pixel: F64) {
  path = line(trail.steps.map(step => step.pose.place))
  stroke(pen, path, "#2b1c0f38", 3.5 * pixel)
  stroke(pen, path, tag.color, 1.5 * pixel)

  pen.set_line_dash([2.0 * pixel, 3.0 * pixel])
  for step in trail.steps {
    if step.print is not none { continue }
    foot = Foot { species: trail.animal.species, side: step.side }
    edge = polygon(Print { pose: step.pose, length: trail.animal.foot_length, foot }.edge())
    fill(pen, edge, "{tag.color}30")
    stroke(pen, edge, tag.color, 1.5 * pixel)
  }

  pen.set_line_dash(List<F64>())
}
