// Small helpers for drawing on a canvas in the shelf's meters.
import browser
import math { tau }
import ../rules/camera { Camera }
import ../rules/plane { Point }

pub type Pen = CanvasRenderingContext2D

// The low sun throws shadows this way.
pub const shade = Point(0.6, 0.8)

pub fn size_of(canvas: HTMLCanvasElement) -> Point {
  Point(F64(canvas.client_width), F64(canvas.client_height))
}

// Wipes a canvas, and gives it as many pixels as the screen has there. The pen is in CSS pixels.
pub fn fresh(canvas: HTMLCanvasElement, size: Point) -> Pen? {
  ratio = min(window.device_pixel_ratio, 2.0)
  canvas.width = (size.x * ratio).round()
  canvas.height = (size.y * ratio).round()
  pen = try canvas.get_context("2d")
  pen.scale(ratio, ratio)
  pen.line_cap = :round
  pen.line_join = :round
  pen
}

// Runs `draw` with the pen in meters.
pub fn on_shelf(pen: Pen, camera: Camera, draw: fn()) {
  origin = camera.pixel_of(Point(0.0, 0.0))
  pen.save()
  pen.translate(origin.x, origin.y)
  pen.scale(camera.scale(), camera.scale())
  draw()
  pen.restore()
}

pub fn add_line(path: Path2D, points: [Point]) {
  for index, point in points {
    if index == 0 { path.move_to(point.x, point.y) } else { path.line_to(point.x, point.y) }
  }
}

pub fn line(points: [Point]) -> Path2D {
  path = Path2D()
  add_line(path, points)
  path
}

pub fn polygon(corners: [Point]) -> Path2D {
  path = line(corners)
  path.close_path()
  path
}

pub fn oval(center: Point, length: F64, width: F64, heading: F64) -> Path2D {
  path = Path2D()
  path.ellipse(center.x, center.y, length, width, heading, 0, tau)
  path
}

pub fn circle(center: Point, radius: F64) -> Path2D { oval(center, radius, radius, 0.0) }

// `drop` moves the shape that far away from the sun, for a shadow or a highlight.
pub fn fill(pen: Pen, path: Path2D, color: Str, drop: F64 = 0.0) {
  pen.translate(shade.x * drop, shade.y * drop)
  pen.fill_style = color
  pen.fill(path)
  pen.translate(-shade.x * drop, -shade.y * drop)
}

pub fn stroke(pen: Pen, path: Path2D, color: Str, width: F64, drop: F64 = 0.0) {
  pen.translate(shade.x * drop, shade.y * drop)
  pen.stroke_style = color
  pen.line_width = width
  pen.stroke(path)
  pen.translate(-shade.x * drop, -shade.y * drop)
}
