// Which part of the shelf a canvas shows.
import ./plane { Point }
import ./shelf

// The picture takes in a little of the bank and the river round the shelf.
pub const top_left = Point(-0.5, -0.7)
pub const extent = Point(shelf.length + 1.0, shelf.width + 1.4)
pub const most_zoom = 5.0

// `size` is the canvas's, in pixels. At a zoom of 1, the picture just fills it.
pub data Camera {
  center: Point = Point(0.0, 0.0),
  zoom: F64 = 1.0,
  size: Point = Point(1000.0, 470.0),
}

// Pixels to a meter.
pub fn Camera.scale(self) -> F64 { max(@size.x / extent.x, @size.y / extent.y) * @zoom }

pub fn Camera.pixel_of(self, place: Point) -> Point { (place - @center) * @scale() + @size / 2.0 }
pub fn Camera.place_at(self, pixel: Point) -> Point { (pixel - @size / 2.0) / @scale() + @center }

pub fn Camera.shows(self, place: Point, margin: F64 = 0.0) -> Bool {
  reach = @size / (2.0 * @scale()) + margin
  (place.x - @center.x).abs() <= reach.x and (place.y - @center.y).abs() <= reach.y
}

// Goes as near to the place as it can without showing past the edge of the picture.
pub fn Camera.look_at(edit self, place: Point) {
  middle = top_left + extent / 2.0
  slack = (extent - @size / @scale()) / 2.0
  @center = middle + Point(within(place.x - middle.x, slack.x), within(place.y - middle.y, slack.y))
}

pub fn Camera.resize(edit self, size: Point) {
  @size = Point(max(size.x, 1.0), max(size.y, 1.0))
  @look_at(copy @center)
}

// What was under the pixel `from` comes to be under `to`, and grows by `growth`.
pub fn Camera.drag(edit self, from: Point, to: Point, growth: F64) {
  held = @place_at(from)
  @zoom = (@zoom * growth).clamp(1.0, most_zoom)
  center = held - (to - @size / 2.0) / @scale()
  @look_at(center)
}

fn within(offset: F64, slack: F64) -> F64 {
  if slack > 0.0 { offset.clamp(-slack, slack) } else { 0.0 }
}
