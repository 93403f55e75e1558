// Where the visitor is looking.
import browser
import extra/gestures { Motion }
import ../rules/camera { Camera, most_zoom }
import ../rules/plane { Point, middle_of }
import ./field

const glide_ms = 600.0

pub var frame = Camera {}

pub fn resize(size: Point) { @frame.resize(size) }

pub fn follow(motion: Motion) {
  glide_to.stop()
  to = Point(motion.x, motion.y)
  @frame.drag(to - Point(motion.dx, motion.dy), to, motion.scale)
}

pub fn zoom_by(growth: F64) {
  follow(Motion { x: @frame.size.x / 2.0, y: @frame.size.y / 2.0, scale: growth })
}

pub fn slide_to(x: F64) {
  glide_to.stop()
  place = Point(x, @frame.center.y)
  @frame.look_at(place)
}

// Whether a print is in the picture, or so near its edge that a ring round it would show.
pub fn has_in_view(index: Size) -> Bool {
  print = field.prints[index]
  @frame.shows(print.place(), margin: print.length / 2.0)
}

// Whether a print's middle is on the screen, with nothing in front of it.
pub fn shows_plainly(index: Size) -> Bool {
  box = document.element("canvas#rock").get_bounding_client_rect()
  pixel = Point(box.x, box.y) + @frame.pixel_of(field.prints[index].place())
  document.element_from_point(pixel.x, pixel.y)?.id == "rock"
}

pub fn bring_back(index: Size) {
  glide_to.stop()
  @frame.look_at(field.prints[index].place())

  // In the shelf's last corner, only zooming in gets a print out from behind the zoom buttons.
  if not shows_plainly(index) {
    @frame.zoom = most_zoom
    @frame.look_at(field.prints[index].place())
  }
}

pub fn keep_in_view(place: Point) {
  glide_to.stop()
  if not @frame.shows(place, margin: -0.5) { @frame.look_at(place) }
}

// Brings the places into view, or just the first if they don't all fit.
pub fn show(places: [Point]) {
  first = places.first() else return
  var aim = copy @frame
  aim.look_at(middle_of(places))
  glide_to(if places.all(place => aim.shows(place, margin: -0.5)) { aim.center } else { first })
}

action glide_to(place: Point) {
  restart if running

  if not Window.matches_media("(prefers-reduced-motion: reduce)") {
    from = copy @frame.center
    start = await Window.next_frame()
    var progress = 0.0
    while progress < 1.0 {
      @frame.look_at(from.toward(place, 1.0 - (1.0 - progress).powi(3)))
      progress = (await Window.next_frame() - start) / glide_ms
    }
  }

  @frame.look_at(place)
}
