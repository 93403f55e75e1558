// Where the rock's picture is aimed, and the ways to move it.
import browser
import extra/gestures { Motion }
import ../paint/pen { size_of }
import ../rules/camera { Camera, most_zoom }
import ../rules/plane { Point, middle_of }
import ./field
import ./sight

const glide_ms = 600.0

pub var frame = Camera {}

// The places that the view was last sent to, until she moves it. Where it has to be to show them
// depends on the rock's size, which may change on the way there, or afterward.
var goal: List<Point> = []

pub fn resize(size: Point) {
  @frame.resize(size)
  if not glide.running and aim() is some(center) { @frame.look_at(center) }
}

fn drop_goal() {
  glide.stop()
  @goal = []
}

pub fn follow(motion: Motion) {
  drop_goal()
  to = Point(motion.x, motion.y)
  @frame.drag(to - Point(motion.dx, motion.dy), to, motion.scale)
}

pub fn zoom_by(growth: F64) {
  follow(Motion { x: @frame.size.x / 2.0, y: @frame.size.y / 2.0, scale: growth })
}

pub fn slide_to(x: F64) {
  drop_goal()
  place = Point(x, @frame.center.y)
  @frame.look_at(place)
}

// This counts as her own move, and it leaves the view alone if the place is well inside it.
pub fn slide_unless_in_picture(place: Point) {
  drop_goal()
  if not @frame.shows(place, margin: -0.5) { @frame.look_at(place) }
}

// Goes to a print at once, and scrolls the page and zooms in if that's what it takes to see it.
pub fn jump_into_sight(print: Size) {
  // A rock that has only just been drawn hasn't yet reported its size.
  resize(size_of(sight.rock_canvas()))

  place = field.prints[print].place()
  glide.stop()
  @goal = [place]
  @frame.look_at(place)
  sight.rock_canvas().scroll_into_view(block: :nearest, behavior: :instant)

  // Only zooming in gets a print out from behind the zoom buttons in the shelf's last corner, or
  // brings it to the middle of a rock that's taller than the window.
  if not sight.can_see_middle_of(print) {
    @frame.zoom = most_zoom
    @frame.look_at(place)
  }
}

// Pans smoothly to the places, or to just the first if they don't all fit.
pub fn glide_to(places: [Point]) {
  if places.is_empty() { return }
  @goal = places.list()
  glide()
}

fn aim() -> Point? {
  first = try @goal.first()
  var there = copy @frame
  there.look_at(middle_of(@goal))
  if @goal.all(place => there.shows(place, margin: -0.5)) { there.center } else { first }
}

action glide() {
  restart if running

  if not Window.matches_media("(prefers-reduced-motion: reduce)") {
    from = copy @frame.center
    start = await Window.next_frame()
    var progress = 0.0
    while progress < 1.0 {
      @frame.look_at(from.toward(aim() else return, 1.0 - (1.0 - progress).powi(3)))
      progress = (await Window.next_frame() - start) / glide_ms
    }
  }

  @frame.look_at(aim() else return)
}
