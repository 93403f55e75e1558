// What she can see of the rock. That's what's in its picture, in the window, and not behind
// something else, so this asks the browser. It moves nothing.
import browser
import ../rules/plane { Point }
import ./field
import ./viewport

pub fn rock_canvas() -> HTMLCanvasElement { document.element("canvas#rock") }

pub fn can_see_part_of(print: Size) -> Bool {
  can_see_middle_of(print) or field.prints[print].edge().any(corner => can_see_place(corner))
}

pub fn can_see_middle_of(print: Size) -> Bool { can_see_place(field.prints[print].place()) }

fn can_see_place(place: Point) -> Bool {
  if not viewport.frame.shows(place) { return false }
  box = rock_canvas().get_bounding_client_rect()
  pixel = Point(box.x, box.y) + viewport.frame.pixel_of(place)
  document.element_from_point(pixel.x, pixel.y)?.id == "rock" and not is_under_welcome(pixel)
}

// The pointer goes through those words, so the browser doesn't count them as in front.
fn is_under_welcome(pixel: Point) -> Bool {
  box = document.query_selector("p.welcome")?.get_bounding_client_rect() else return false
  box.left <= pixel.x <= box.right and box.top <= pixel.y <= box.bottom
}
