// What the page tests do over and over.
import json
import test_tabs { BrowserTab, css, open_blank_tab, wait }
import ./pictures { camera_on, overview, rock }
import ./rules/actor { Doing }
import ./rules/camera { Camera, most_zoom }
import ./rules/dig { Dig }
import ./rules/edition { storage_key }
import ./rules/notebook { Marks, Tag }
import ./rules/notebooks { Notebooks }
import ./rules/plane { Point, Pose }
import ./rules/print { Print }
import ./rules/slab { Slab }
import ./rules/taggings { Colors, marks_of }
import ./rules/walker { Walker }

const usual_window = (1140, 800)

pub fn open_shelf(address: Str = "/", has_touch: Bool = false) -> BrowserTab {
  tab = open_blank_tab()
  tab.resize(usual_window.0, usual_window.1)
  tab.set_reduced_motion(true)
  if has_touch { tab.add_touch_screen() }
  tab.visit(address)
  wait(100ms)
  tab
}

// Saves these tags, as another tab would have before there was a timing to save.
pub fn store_tags(tab: BrowserTab, colors: Colors, shelf: Int = 1) {
  book = `{"marks":` + json.encode(marks_of(colors)) + `,"guesses":[],"has_seen_truth":false}`
  tab.store(:local, storage_key, `{"by_shelf":[[` + "{shelf}," + book + "]]}")
}

// All of her work, as it's saved.
pub fn saved_work(tab: BrowserTab) -> Text? { tab.stored(:local, storage_key) }

pub fn saved_marks(tab: BrowserTab, shelf: Int = 1) -> Marks {
  saved = saved_work(tab) else return Marks {}
  json.decode<Notebooks>(saved).for_shelf(shelf).marks
}

// Clicks wherever the mouse is.
pub fn click_here(tab: BrowserTab) {
  tab.pointer_down()
  tab.pointer_up()
}

// Brings a place into view by the overview, which has 20 pixels to a meter in this window.
pub fn go_to(tab: BrowserTab, place: Point) -> Camera {
  x = place.x.round()
  tab.point_at(overview, 20.0 * (x + 0.5), 10.0)
  click_here(tab)
  wait(50ms)
  camera_on(tab, Point(x, 0.0))
}

// Turns the wheel until a place is at this pixel of the rock, or as near as the shelf's ends allow.
pub fn pan(tab: BrowserTab, edit camera: Camera, place: Point, pixel: Point) {
  exact = camera.pixel_of(place) - pixel
  way = Point(exact.x.round(), exact.y.round())
  tab.scroll_by(rock, way.x, way.y)
  camera.drag(way, Point(0.0, 0.0), 1.0)
}

// Zooms right in, with a place in the middle.
pub fn zoom_to(tab: BrowserTab, place: Point) -> Camera {
  var camera = go_to(tab, place)
  while tab.is_enabled("Zoom in") { tab.click("Zoom in") }
  camera.zoom = most_zoom
  pan(tab, edit camera, place, camera.size / 2.0)
  camera
}

pub fn point_to(tab: BrowserTab, camera: Camera, place: Point) {
  pixel = camera.pixel_of(place)
  tab.point_at(rock, pixel.x, pixel.y)
}

pub fn click_place(tab: BrowserTab, camera: Camera, place: Point) {
  point_to(tab, camera, place)
  click_here(tab)
}

// Presses at the first of these places, and lets go at the last.
pub fn drag_over(tab: BrowserTab, camera: Camera, places: [Point]) {
  point_to(tab, camera, places[0])
  tab.pointer_down()
  for place in places[1..] { point_to(tab, camera, place) }
  tab.pointer_up()
}

// The ball of the foot, which is inside a print of any shape.
pub fn ball_of(print: Print) -> Point { print.pose.offset(-0.14 * print.length, 0.0) }

pub fn click_print(tab: BrowserTab, print: Print) {
  click_place(tab, go_to(tab, print.place()), ball_of(print))
}

// The first `count` steps in a row that an animal took while doing something, and that left clear
// prints with room round them.
pub fn steps_in_a_row(slab: Slab, animal: Size, doing: Doing, count: Size) -> List<Print> {
  for first in 0..slab.scene.mud.track_of(animal).size {
    found = List.filled_by(count, i => first + i).filter_map(step => {
      print = slab.prints[try slab.print_of(animal, step)]
      is_alone = slab.prints.count(other => other.place().distance_to(print.place()) < 0.6) == 1
      is_wanted = slab.scene.doing_on_step(animal, step) == doing
      if is_alone and is_wanted and print.foot is not none { some(print) } else { none }
    })

    if found.size == count { return found }
  }

  panic("this shelf has no such steps")
}

// Where an animal of shelf 1 really was.
pub fn hips_of(animal: Size, time: F64) -> Pose {
  Walker.from_scene(Dig(1).slab.scene, animal).posture_at(time)?.hips else panic("it's about")
}

pub fn text_of(tab: BrowserTab, selector: Str) -> Text { tab.texts(css(selector)).join(" | ") }

// Opens the replay with these tags, and leaves it playing.
pub fn watch(colors: Colors, shelf: Int = 1, has_touch: Bool = false) -> BrowserTab {
  tab = open_shelf("/?shelf={shelf}", has_touch: has_touch)
  tab.set_frame_rate(5)
  store_tags(tab, colors, shelf)
  tab.click("Watch the afternoon")
  tab
}

pub fn watch_paused(colors: Colors, shelf: Int = 1, has_touch: Bool = false) -> BrowserTab {
  tab = watch(colors, shelf: shelf, has_touch: has_touch)
  tab.click("Pause")
  tab
}

// Goes on to "Mine", and gives the first chalks these starts. The wait lets the next press count.
pub fn watch_timed(
  colors: Colors,
  starts: [Int] = [],
  shelf: Int = 1,
  window: (Int, Int) = usual_window,
  has_touch: Bool = false,
) -> BrowserTab {
  tab = watch_paused(colors, shelf: shelf, has_touch: has_touch)
  tab.click("Mine")
  for index, start in starts { set_start(tab, Tag.all[index], start) }
  tab.resize(window.0, window.1)
  wait(1s)
  tab
}

// Goes on to the true scene instead.
pub fn read_report(colors: Colors, shelf: Int = 1, has_touch: Bool = false) -> BrowserTab {
  tab = watch_paused(colors, shelf: shelf, has_touch: has_touch)
  tab.click("Show the true scene")
  tab.click("Pause")
  tab
}

pub fn set_start(tab: BrowserTab, tag: Tag, seconds: Int) {
  tab.type("{tag.title}’s start", "{seconds}")
}

// Chooses the one clash of the pair's that's left with red at 0:10 and yellow at 0:39.
pub fn choose_last_clash(tab: BrowserTab) {
  for (tag, start) in [(Tag.red, 10), (Tag.yellow, 39)] { set_start(tab, tag, start) }
  tab.click("44 m: yellow on red")
}

pub fn bar_of(tag: Tag) -> Text { css("#start-{tag.name} + .bar") }
pub fn starts_of(tab: BrowserTab) -> Text { text_of(tab, ".start") }
pub fn clock_of(tab: BrowserTab) -> F64 { tab.value("Time").to_float() else panic("it's a number") }
pub fn timing_of(tab: BrowserTab) -> Text { text_of(tab, ".timing-choice [aria-pressed=true]") }

// Presses a color's "Show me", and returns a camera on the print that the view should go to.
pub fn show_mistakes(tab: BrowserTab, tag: Tag, first: Print) -> Camera {
  tab.click("Show me {tag.name}’s mistakes")
  wait(1s)
  camera_on(tab, first.place())
}

pub const confirm_button = "Answer with this print"

// Begins to answer one of shelf 1's questions, and picks a print.
pub fn open_with_pick(question: Int, print: Size) -> BrowserTab {
  tab = open_shelf()
  tab.click("Question {question}")
  tab.click("Point to the place")
  expect tab.is_disabled(confirm_button)
  click_print(tab, Dig(1).slab.prints[print])
  tab
}

pub fn is_unanswered(tab: BrowserTab) -> Bool { tab.count(css(".pip.right, .pip.wrong")) == 0 }

pub fn middle_of(tab: BrowserTab, target: Str) -> Point {
  box = tab.bounding_box(target)
  Point(box.x + box.width / 2.0, box.y + box.height / 2.0)
}

// Presses a point of the window.
pub fn press_at(tab: BrowserTab, pixel: Point, has_touch: Bool) {
  front = css(if tab.count(css("dialog")) > 0 { "dialog" } else { ".dig" })
  box = tab.bounding_box(front)
  if has_touch {
    tab.finger_down(front, pixel.x - box.x, pixel.y - box.y)
    tab.finger_up()
  } else {
    tab.point_at(front, pixel.x - box.x, pixel.y - box.y)
    click_here(tab)
  }
}

pub fn press_twice(tab: BrowserTab, pixel: Point, has_touch: Bool) {
  press_at(tab, pixel, has_touch)
  wait(150ms)
  press_at(tab, pixel, has_touch)
}

// Slides a finger from a point of the window, and lifts it.
pub fn swipe(tab: BrowserTab, from: Point, way: Point) {
  page = tab.bounding_box(css(".dig"))
  at = from - Point(page.x, page.y)
  tab.finger_down(css(".dig"), at.x, at.y)
  tab.finger_move(css(".dig"), at.x + way.x, at.y + way.y)
  tab.finger_up()
  wait(1s)
}
