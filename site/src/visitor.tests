// What the page tests do over and over.
import test_tabs { BrowserTab, TestColor, css, open_blank_tab, role, wait }
import ./rules/camera { Camera }
import ./rules/plane { Point }

pub const rock = css("#rock")
pub const overview = role(:img, "The whole shelf")

pub fn open_shelf(address: Str = "/") -> BrowserTab {
  tab = open_blank_tab()
  tab.resize(1140, 800)
  tab.set_reduced_motion(true)
  tab.visit(address)
  wait(100ms)
  tab
}

// Brings a place into view by the overview, which has 20 pixels to a meter in this window.
pub fn go_to(tab: BrowserTab, place: Point) -> Camera {
  x = place.x.round()
  tab.point_at(overview, 20.0 * (x + 0.5), 10.0)
  tab.pointer_down()
  tab.pointer_up()
  wait(50ms)

  box = tab.bounding_box(rock)
  var camera = Camera { size: Point(box.width.round(), box.height.round()) }
  camera.look_at(Point(x, 0.0))
  camera
}

pub fn point_to(tab: BrowserTab, camera: Camera, place: Point) {
  pixel = camera.pixel_of(place)
  tab.point_at(rock, pixel.x, pixel.y)
}

pub fn color_of(tab: BrowserTab, camera: Camera, place: Point) -> TestColor {
  wait(50ms)
  pixel = camera.pixel_of(place)
  tab.color_at(rock, pixel.x, pixel.y)
}
