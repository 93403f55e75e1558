// The whole shelf squeezed into a strip, with a dot for each print.
import browser
import ../rules/camera { Camera, extent, top_left }
import ../rules/notebook { Marks }
import ../rules/plane { Point }
import ../rules/print { Print }
import ../rules/report { Mistakes }
import ./labels { ink, paint_cross, paint_flag }
import ./pen { Pen, circle, fill }
import ./prints { glow }

pub fn paint_overview(pen: Pen, size: Point, camera: Camera, prints: [Print], marks: Marks) {
  pen.fill_style = "#c2a981"
  pen.fill_rect(0, 0, size.x, size.y)
  for index, print in prints {
    dot = pixel_of(print.place(), size)
    if marks.tags.get(index) is some(tag) {
      fill(pen, circle(dot, 2.4), tag.color)
    } else {
      fill(pen, circle(dot, 1.3), "#5c452f")
    }
  }

  // What the large picture doesn't show is dimmed.
  left = pixel_of(camera.place_at(Point(0.0, 0.0)), size).x
  right = pixel_of(camera.place_at(camera.size), size).x
  pen.fill_style = "#1b171380"
  pen.fill_rect(0, 0, left, size.y)
  pen.fill_rect(right, 0, size.x - right, size.y)
  pen.stroke_style = "#fff6e4"
  pen.line_width = 2
  pen.stroke_rect(left + 1.0, 1, right - left - 2.0, size.y - 2.0)
}

pub fn paint_overview_flag(pen: Pen, size: Point, letter: Str, place: Point) {
  paint_flag(pen, Point(pixel_of(place, size).x, size.y - 5.0), letter, height: size.y - 10.0)
}

pub fn paint_overview_mistakes(pen: Pen, size: Point, prints: [Print], mistakes: Mistakes) {
  dots = mistakes.missed.map(print => pixel_of(prints[print].place(), size))
  for dot in dots { fill(pen, circle(dot, 4.6), ink) }
  for dot in dots { fill(pen, circle(dot, 3.4), glow) }
  for print in mistakes.strays { paint_cross(pen, pixel_of(prints[print].place(), size)) }
}

fn pixel_of(place: Point, size: Point) -> Point {
  Point((place.x - top_left.x) / extent.x * size.x, (place.y - top_left.y) / extent.y * size.y)
}
