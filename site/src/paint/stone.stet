// The pixels of the sandstone, four bytes to each.
import random
import extra/perlin { Noise }
import ../rules/camera { extent, top_left }
import ../rules/plane { Point }
import ../rules/shelf

const pixels_a_meter = 22.0
pub const columns = (extent.x * pixels_a_meter).to_int_clamped()
pub const rows = (extent.y * pixels_a_meter).to_int_clamped()
pub const grain_size = 192

// The whole shelf, stained and lit from the top left.
pub fn relief(seed: u64) -> List<u8> {
  stains = Noise { grid_spacing: 3.0, seed: seed + 1, octaves: 2 }
  heights = List.filled_by(columns * rows, at => height_at(place_of(at), seed))
  var pixels = List<u8>.filled(4 * heights.size, 255)
  for at, height in heights {
    place = place_of(at)
    slope = height - heights[max(at - columns - min(at % columns, 1), 0)]
    rust = stains.sample(0.5 * place.x, place.y)
    damp = (place.y - shelf.width + 0.6 + 0.3 * rust).clamp(0.0, 0.6)
    light = 1.0 + 4.2 * slope + 0.45 * height - 0.4 * damp
    pixels[4 * at] = channel((197.0 + 6.0 * rust) * light)
    pixels[4 * at + 1] = channel((172.0 - 3.0 * rust) * light)
    pixels[4 * at + 2] = channel((134.0 - 13.0 * rust) * light)
  }

  pixels
}

// A tile of pale and dark specks, which keeps the rock sharp when it's enlarged.
pub fn grain() -> List<u8> {
  var rng = random.new(1), pixels = List<u8>()
  for _ in 0..grain_size * grain_size {
    tone: u8 = if rng.chance(0.5) { 255 } else { 30 }
    opacity = channel(38.0 * rng.float().powi(3))
    pixels.extend([tone, tone, tone, opacity])
  }

  pixels
}

fn place_of(pixel: Int) -> Point {
  top_left + Point(F64(pixel % columns), F64(pixel / columns)) / pixels_a_meter
}

// The rock flakes off in thin beds, and has ripple marks where the lake once lay.
fn height_at(place: Point, seed: u64) -> F64 {
  swell = Noise { grid_spacing: 4.0, seed, octaves: 4 }.sample(0.6 * place.x, place.y)
  bed = 3.5 * swell
  terraces = bed.floor() + min(1.0, 14.0 * (bed - bed.floor()))
  depth = (4.0 * (shelf.shore_at(place.x) - place.y)).clamp(0.0, 1.0)
  ripples = (30.0 * place.y + 11.0 * swell + 1.2 * (2.3 * place.x).sin()).sin()
  0.07 * swell + 0.016 * terraces + 0.026 * depth * ripples
}

fn channel(level: F64) -> u8 { u8(level.to_int_clamped(0, 255)) }
