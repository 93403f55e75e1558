// Where the visitor is looking.
import browser
import extra/gestures { Motion }
import ../rules/camera { Camera, most_zoom }
import ../rules/plane { Point, middle_of }
import ./field

const glide_ms = 600.0

pub var frame = Camera {}

// The places that the view was last sent to, until she moves it. Where it has to be to show them
// depends on the rock's size, which may change on the way there, or afterward.
var goal: List<Point> = []

pub fn resize(size: Point) {
  @frame.resize(size)
  if not glide.running and aim() is some(center) { @frame.look_at(center) }
}

fn drop_goal() {
  glide.stop()
  @goal = []
}

pub fn follow(motion: Motion) {
  drop_goal()
  to = Point(motion.x, motion.y)
  @frame.drag(to - Point(motion.dx, motion.dy), to, motion.scale)
}

pub fn zoom_by(growth: F64) {
  follow(Motion { x: @frame.size.x / 2.0, y: @frame.size.y / 2.0, scale: growth })
}

pub fn slide_to(x: F64) {
  drop_goal()
  place = Point(x, @frame.center.y)
  @frame.look_at(place)
}

// Whether any of a print is on the screen, with nothing in front of it.
pub fn is_in_sight(index: Size) -> Bool {
  shows_plainly(index) or field.prints[index].edge().any(corner => is_on_screen(corner))
}

// The same, of its middle.
pub fn shows_plainly(index: Size) -> Bool { is_on_screen(field.prints[index].place()) }

fn is_on_screen(place: Point) -> Bool {
  if not @frame.shows(place) { return false }
  box = document.element("canvas#rock").get_bounding_client_rect()
  pixel = Point(box.x, box.y) + @frame.pixel_of(place)
  document.element_from_point(pixel.x, pixel.y)?.id == "rock" and not is_under_welcome(pixel)
}

// The pointer goes through those words, so the browser doesn't count them as in front.
fn is_under_welcome(pixel: Point) -> Bool {
  box = document.query_selector("p.welcome")?.get_bounding_client_rect() else return false
  box.left <= pixel.x <= box.right and box.top <= pixel.y <= box.bottom
}

pub fn bring_back(index: Size) {
  glide.stop()
  @goal = [field.prints[index].place()]
  @frame.look_at(field.prints[index].place())
  document.element("canvas#rock").scroll_into_view(block: :nearest, behavior: :instant)

  // Only zooming in gets a print out from behind the zoom buttons in the shelf's last corner, or
  // brings it to the middle of a rock that's taller than the window.
  if not shows_plainly(index) {
    @frame.zoom = most_zoom
    @frame.look_at(field.prints[index].place())
  }
}

pub fn keep_in_view(place: Point) {
  drop_goal()
  if not @frame.shows(place, margin: -0.5) { @frame.look_at(place) }
}

// Brings the places into view, or just the first if they don't all fit.
pub fn show(places: [Point]) {
  if places.is_empty() { return }
  @goal = places.list()
  glide()
}

fn aim() -> Point? {
  first = try @goal.first()
  var there = copy @frame
  there.look_at(middle_of(@goal))
  if @goal.all(place => there.shows(place, margin: -0.5)) { there.center } else { first }
}

action glide() {
  restart if running

  if not Window.matches_media("(prefers-reduced-motion: reduce)") {
    from = copy @frame.center
    start = await Window.next_frame()
    var progress = 0.0
    while progress < 1.0 {
      @frame.look_at(from.toward(aim() else return, 1.0 - (1.0 - progress).powi(3)))
      progress = (await Window.next_frame() - start) / glide_ms
    }
  }

  @frame.look_at(aim() else return)
}
