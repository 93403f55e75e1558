// The shelf as it is today, between a wooded bank and the low river.
import browser
import math { tau }
import random { Rng }
import extra/perlin { Noise }
import ../rules/camera { Camera, extent, top_left }
import ../rules/plane { Point }
import ../rules/shelf
import ../rules/wear { Pool }
import ./pen { Pen, add_line, fill, line, oval, polygon, stroke }
import ./stone

const greens = ["#24391f", "#38552a", "#567636", "#7f9a48"]
const grays = ["#7d7568", "#a39884", "#c4b9a2"]

// The river and the bank are each kept as a picture, this many meters across and this sharp.
const verge_width = 1.1
const verge_pixels_a_meter = 70.0
const river_top = top_left.y + extent.y - verge_width

// The cracks are kept in sections of this many meters, so that only those in view are drawn.
const section = 3.0

// The parts that are slow to paint, and never change.
pub type Riverbed {
  relief: HTMLCanvasElement,
  grain: HTMLCanvasElement,
  bank: HTMLCanvasElement,
  river: HTMLCanvasElement,
  cracks: List<Path2D>,
}

pub fn Riverbed.new(seed: u64) -> Riverbed {
  var rng = random.new(seed)
  Riverbed {
    relief: picture(stone.relief(seed), stone.columns, stone.rows),
    grain: picture(stone.grain(), stone.grain_size, stone.grain_size),
    bank: verge(top_left.y, pen => paint_bank(pen, edit rng)),
    river: verge(river_top, pen => paint_river(pen, edit rng)),
    cracks: mud_cracks(seed),
  }
}

pub fn Riverbed.paint(self, pen: Pen, camera: Camera, pools: [Pool]) {
  @paint_relief(pen)
  for index, cracks in @cracks {
    middle = Point(section * (F64(index) + 0.5), camera.center.y)
    if not camera.shows(middle, margin: section) { continue }
    stroke(pen, cracks, "#fff3d840", 0.018, drop: 0.016)
    stroke(pen, cracks, "#4a341f52", 0.016)
  }

  for pool in pools {
    if camera.shows(pool.center, margin: 3.0 * pool.radius) { paint_pool(pen, pool) }
  }

  pen.draw_image(@bank, top_left.x, top_left.y, extent.x, verge_width)
  pen.draw_image(@river, top_left.x, river_top, extent.x, verge_width)
}

pub fn Riverbed.paint_relief(self, pen: Pen) {
  pen.draw_image(@relief, top_left.x, top_left.y, extent.x, extent.y)
}

// This goes over the prints too, so that they look like part of the rock.
pub fn Riverbed.paint_grain(self, pen: Pen, pixel: F64) {
  speck = min(0.014, 1.5 * pixel)
  pattern = pen.create_pattern(@grain, "repeat") else return
  pattern.set_transform(a: speck, d: speck)
  pen.fill_style = pattern
  pen.fill_rect(top_left.x, top_left.y, extent.x, extent.y)
}

// A strip along the whole picture, between a straight side at `y` and a wavy one.
pub fn strip(y: F64, edge_at: fn(F64) -> F64) -> Path2D {
  var corners = List.filled_by(240, i => Point(F64(i) / 4.0 - 2.0, edge_at(F64(i) / 4.0 - 2.0)))
  corners.extend([Point(shelf.length + 2.0, y), Point(-2.0, y)])
  polygon(corners)
}

fn wobble(x: F64) -> F64 {
  0.07 * (0.7 * x).sin() + 0.04 * (2.1 * x).sin() + 0.025 * (7.3 * x).sin()
}

fn verge(top: F64, paint: fn(Pen)) -> HTMLCanvasElement {
  canvas = document.create_element("canvas")
  canvas.width = (extent.x * verge_pixels_a_meter).round()
  canvas.height = (verge_width * verge_pixels_a_meter).round()
  pen = canvas.get_context("2d") else return canvas
  pen.scale(verge_pixels_a_meter, verge_pixels_a_meter)
  pen.translate(-top_left.x, -top)
  paint(pen)
  canvas
}

fn paint_river(pen: Pen, edit rng: Rng) {
  for (depth, color) in [(0.05, "#4f8f8c99"), (0.2, "#2f757c99"), (0.42, "#1f5a69b0")] {
    water = strip(shelf.width + 2.0, x => shelf.width + depth + wobble(0.6 * x + 9.0 * depth))
    fill(pen, water, color)
    if depth < 0.1 { stroke(pen, water, "#eafaf270", 0.02) }
  }

  fill(pen, scatter(edit rng, 130, shelf.width + 0.25, 0.5, Point(0.3, 0.008), 0.05), "#e3f6f070")
  for gray in grays {
    pebbles = scatter(edit rng, 90, shelf.width - 0.2, 0.45, Point(0.1, 0.07), tau)
    fill(pen, pebbles, "#1d171066", drop: 0.035)
    fill(pen, pebbles, gray)
  }
}

fn paint_bank(pen: Pen, edit rng: Rng) {
  for (y, color) in [(-0.08, "#9c8262"), (-0.28, "#5f4f3a")] {
    ledge = strip(-2.0, x => y + wobble(1.4 * x + 30.0 * y))
    fill(pen, ledge, "#24170b66", drop: 0.1)
    fill(pen, ledge, color)
  }

  for green in greens {
    fill(pen, scatter(edit rng, 330, -0.8, 0.5, Point(0.2, 0.08), tau), green)
  }
}

fn paint_pool(pen: Pen, pool: Pool) {
  edge = polygon(List.filled_by(60, i => {
    heading = tau * F64(i) / 60.0
    pool.center + Point(pool.reach(heading), 0.0).turned(heading)
  }))

  for width in [0.6, 0.42, 0.26, 0.12] { stroke(pen, edge, "#4b3c2617", width) }
  fill(pen, edge, "#f3e5c4a0", drop: 0.025)
  fill(pen, edge, "#334c48")

  pen.save()
  pen.clip(edge)
  fill(pen, edge, "#55847f", drop: 0.09)
  for drop in [0.25, 0.45, 0.65, 0.85] { fill(pen, edge, "#bfe0d81c", drop: drop) }
  pen.restore()

  for (x, y, length) in [(-0.2, 0.2, 0.6), (0.25, 0.38, 0.35), (-0.7, -0.1, 0.25)] {
    start = pool.center + Point(x, y) * pool.radius
    stroke(pen, line([start, start + Point(length * pool.radius, 0.0)]), "#f0fffa70", 0.018)
  }
}

// Patches of a honeycomb, bent out of shape, where the mud dried in the sun.
fn mud_cracks(seed: u64) -> List<Path2D> {
  dryness = Noise { grid_spacing: 5.0, seed: seed + 2, octaves: 3, gain: 0.6 }
  warp = Noise { grid_spacing: 0.7, seed: seed + 3, octaves: 2 }
  sections = List.filled_by((extent.x / section).ceil().to_int_clamped(), _ => Path2D())
  for row in 4..16 {
    for column in 0..100 {
      corner = Point(0.57 * (F64(column) + F64(row % 2) / 2.0), 0.495 * F64(row))
      for turns in [0.25, 0.583, 0.917] {
        end = corner + Point(0.33, 0.0).turned(tau * turns)
        if dryness.sample(end.x, end.y) < 0.12 { continue }
        points = [corner, corner.toward(end, 0.5), end].map(
          at => at + Point(warp.sample(at.x, at.y), warp.sample(at.y, at.x)) * 0.15
        )
        add_line(sections[(corner.x / section).floor().to_int_clamped()], points)
      }
    }
  }

  sections
}

// Ovals of up to `size`, turned by up to `spin`, in a ragged band from `top` down.
pub fn scatter(edit rng: Rng, count: Int, top: F64, depth: F64, size: Point, spin: F64) -> Path2D {
  path = Path2D()
  for _ in 0..count {
    x = top_left.x + extent.x * rng.float()
    y = top + (depth + 2.0 * wobble(x)) * rng.float()
    radii = size * (0.35 + 0.65 * rng.float())
    path.add_path(oval(Point(x, y), radii.x, radii.y, spin * (rng.float() - 0.5)))
  }

  path
}

fn picture(pixels: [u8], width: Int, height: Int) -> HTMLCanvasElement {
  canvas = document.create_element("canvas")
  canvas.width = width
  canvas.height = height
  if canvas.get_context("2d") is some(pen) { pen.put_image_data(ImageData(pixels, width), 0, 0) }
  canvas
}
