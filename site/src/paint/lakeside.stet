// The shore on the afternoon itself.
import browser
import math { pi }
import random { Rng }
import ../rules/camera { Camera, extent, top_left }
import ../rules/plane { Point, Pose }
import ../rules/scene { Scene }
import ../rules/shelf
import ../rules/walker { Walker }
import ../rules/wear { print_left_by }
import ./beasts { paint_animal, paint_shadow }
import ./figure { Figure }
import ./pen { Pen, add_line, circle, fill, polygon, stroke }
import ./riverbed { Riverbed, scatter, strip }

pub fn paint_lakeside(pen: Pen, ground: Riverbed) {
  ground.paint_relief(pen)
  pen.fill_style = "#a8844f80"
  pen.fill_rect(top_left.x, top_left.y, extent.x, extent.y)

  for reach in [1.1, 0.7, 0.3] { fill(pen, lake(-reach), "#4a382016") }
  for band in 0..9 {
    fill(pen, lake(0.2 * F64(band)), if band < 2 { "#5cb5ac78" } else { "#22798c44" })
  }

  var rng = random.new(5)
  fill(pen, scatter(edit rng, 170, top_left.y, 1.8, Point(0.35, 0.014), 0.05), "#fffbe680")
  fill(pen, strip(shelf.width + 2.0, x => shelf.width + 0.1 + 0.15 * x.sin()), "#55602f90")
  for color in ["#2c4a26", "#47702f", "#7da03f"] {
    bed = ferns(edit rng)
    stroke(pen, bed, "#20180c30", 0.06, drop: 0.1)
    stroke(pen, bed, color, 0.05)
  }
}

// `walkers` are the scene's cast.
pub fn paint_afternoon(pen: Pen, camera: Camera, scene: Scene, walkers: [Walker], time: F64) {
  stroke(pen, lake(0.05 + 0.06 * (0.8 * time).sin()), "#ffffff70", 0.04)
  for footfall in scene.mud.footfalls {
    if footfall.time > time or not camera.shows(footfall.pose.place, margin: 1.0) { continue }
    edge = polygon(print_left_by(scene, footfall, :clear(1.0))?.edge() else [])
    fill(pen, edge, "#e8d3a8", drop: 0.03)
    fill(pen, edge, "#64482c")
  }

  figures = List.filled_by(walkers.size, index => figure_of(scene, walkers, index, time))
  for index, figure in figures {
    if figure is some(shown) {
      if scene.doing_at(index, time) == :drinking {
        paint_ripples(pen, shown.point(1.2, 0.0), time)
      }

      paint_shadow(pen, shown)
    }
  }

  for figure in figures.filter_map(it => it) { paint_animal(pen, figure) }
}

// An animal stoops to drink, and swings its head at one that it meets. It eases in and out of both.
fn figure_of(scene: Scene, walkers: [Walker], index: Size, time: F64) -> Figure? {
  figure = Figure { animal: scene.cast[index], posture: try walkers[index].posture_at(time) }
  changes = scene.beats.filter(beat => beat.animal == index).map(beat => (beat.time - time).abs())
  ease = min(1.0, try changes.min())
  match scene.doing_at(index, time) {
    :drinking => Figure { ..figure, stoop: ease * (0.93 + 0.07 * (4.0 * time).sin()) }
    :meeting => Figure { ..figure, glance: ease * 0.1 * (1.7 * time + F64(index)).sin() }
    else => figure
  }
}

fn lake(inset: F64) -> Path2D { strip(-2.0, x => shelf.shore_at(x + 3.0 * inset) - inset) }

fn paint_ripples(pen: Pen, center: Point, time: F64) {
  for ring in 0..3 {
    spread = (0.5 * time + F64(ring) / 3.0).floor_mod(1.0)
    stroke(pen, circle(center, 0.1 + 0.8 * spread), "rgb(255 255 255 / {1.0 - spread})", 0.035)
  }
}

fn ferns(edit rng: Rng) -> Path2D {
  path = Path2D()
  for _ in 0..45 {
    x = extent.x * rng.float()
    root = Point(x, shelf.width + 0.2 + 0.6 * rng.float())
    for frond in 0..6 {
      stem = Pose { place: root, heading: pi * (0.9 + 0.22 * F64(frond) + 0.1 * rng.float()) }
      for leaf in 1..8 {
        (along, half) = (0.1 * F64(leaf), 0.17 - 0.02 * F64(leaf))
        add_line(path, [
          stem.offset(along + 0.06, -half),
          stem.offset(along, 0.0),
          stem.offset(along + 0.06, half),
        ])
      }
    }
  }

  path
}
