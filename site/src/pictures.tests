// How the page tests read what's on the canvases.
import test_tabs { BrowserTab, TestColor, css, role, wait }
import ./rules/camera { Camera, extent, top_left }
import ./rules/plane { Point }
import ./rules/print { Print }

pub const rock = css("#rock")
pub const overview = role(:img, "The whole shelf")

// The camera that a picture has at its present size, if it's looking at this place unzoomed.
pub fn camera_on(tab: BrowserTab, place: Point, picture: Str = rock) -> Camera {
  box = tab.bounding_box(picture)
  var camera = Camera { size: Point(box.width.round(), box.height.round()) }
  camera.look_at(place)
  camera
}

// Whether the rock's picture takes in this print, going by the pale frame on the strip.
pub fn is_in_picture(tab: BrowserTab, print: Print) -> Bool {
  x = (print.place().x - top_left.x) / extent.x * tab.bounding_box(overview).width
  tab.color_at(overview, x, 0.5).r > 200
}

pub fn color_of(tab: BrowserTab, camera: Camera, place: Point) -> TestColor {
  wait(50ms)
  pixel = camera.pixel_of(place)
  tab.color_at(rock, pixel.x, pixel.y)
}

// The color at a place, in one of the replay's pictures, whose camera is on `focus`.
pub fn color_in(tab: BrowserTab, picture: Str, focus: Point, place: Point) -> TestColor {
  wait(400ms)
  pixel = camera_on(tab, focus, picture: role(:img, picture)).pixel_of(place)
  tab.color_at(role(:img, picture), pixel.x, pixel.y)
}

// The color this many pixels from the middle of the lens.
pub fn color_in_lens(tab: BrowserTab, offset: Point = Point(0.0, 0.0)) -> TestColor {
  tab.color_at(css("#lens"), 64.0 + offset.x, 64.0 + offset.y)
}

// Whether there's a flag's cloth above this place.
pub fn has_flag(tab: BrowserTab, camera: Camera, pole: Point) -> Bool {
  cloth = color_of(tab, camera, pole + Point(19.0, -41.0) / camera.scale())
  (cloth.r, cloth.g, cloth.b) == (200, 24, 90)
}

// This looks for the left corner of the diamond that marks a pick.
pub fn has_diamond(tab: BrowserTab, camera: Camera, print: Print) -> Bool {
  corner = print.place() - Point(0.85 * print.length + 9.5 / camera.scale(), 0.0)
  color = color_of(tab, camera, corner)
  color.b > color.r + 100
}

pub fn is_red(color: TestColor) -> Bool { color.r > color.g + 60 }
pub fn is_glow(color: TestColor) -> Bool { color.r < 70 and color.g > 200 and color.b > 200 }
pub fn is_cross(color: TestColor) -> Bool { color.r < 40 and color.g < 35 }
