// A double press mustn't do a second thing that she didn't mean. Three guards see to that, and each
// catches something that the other two miss.
//
// - `guard_page` drops a press that comes within half a second, in the same place, if the control
//   that took the first has moved or gone. It covers every control, by mouse and by finger.
// - `hold_off_rock` has all of the rock ignore the pointer for 750 ms after "Show me", "Hide
//   mistakes" or "See it on the rock", even if a key pressed that button. Hovering is ignored too,
//   so the lens stays on the print that she was sent to.
// - `is_first_click` keeps the second click of a double click from giving an answer or leaving a
//   verdict unread. It goes by the browser's count, so it catches one that's set to be slower than
//   half a second, and one on a button that has stayed put.
import browser
import ../rules/plane { Point }

// How many pixels apart the two halves may be.
const mouse_reach = 16.0
const finger_reach = 48.0

// A control may sink by this many pixels while it's held.
const control_play = 2.0

// `corner` is where the control was as the pointer came down.
data Press { control: Element, corner: Point, at: Point }

var first: Press? = none
var is_dropping = false

// state/pointer.stet heeds this for as long as it's running.
pub action hold_off_rock() {
  restart if running

  await sleep(750ms)
}

// A key that presses a button makes a click with a count of 0.
pub fn is_first_click(click_count: Int) -> Bool { click_count < 2 }

// The press is dropped before any handler or any of the browser's controls hears of it. Stet drops
// only a click, and the rock, the lines and a slider act before that.
pub fn guard_page() {
  window.on_pointerdown(event => begin(event), capture: true)
  window.on_touchstart(event => drop_if_second(event), capture: true, passive: false)
  window.on_mousedown(event => drop_if_second(event), capture: true)
  window.on_change(event => finish(event), capture: true)
  window.on_click(event => {
    // A key's click is never the second half of a press.
    if event.detail > 0 { drop_if_second(event) }
    finish(event)
  }, capture: true)
}

fn begin(event: browser.PointerEvent) {
  @is_dropping = expect_second.running and @first is some(press) and is_second_half(event, press)
  drop_if_second(event)
  if @is_dropping { return }

  expect_second.stop()
  @first = event.target_element?.closest("button, select, dialog, .lane").map(control => Press {
    control,
    corner: corner_of(control),
    at: Point(event.client_x, event.client_y),
  })
}

fn finish(event: Event) {
  if not @is_dropping and @first?.control.contains(event.target_element) == true { expect_second() }
}

// A slow phone may spend most of the time drawing, so that isn't counted.
action expect_second() {
  restart if running

  _ = await Window.next_frame()
  await sleep(500ms)
}

fn is_second_half(event: browser.PointerEvent, press: Press) -> Bool {
  // The page isn't told where a select's list was pressed, and the list always goes.
  if press.control.matches("select") { return not press.control.contains(event.target_element) }

  reach = if event.pointer_type == "mouse" { mouse_reach } else { finger_reach }
  has_stayed = corner_of(press.control).distance_to(press.corner) <= control_play
    and press.control.contains(document.element_from_point(press.at.x, press.at.y))
  not has_stayed and Point(event.client_x, event.client_y).distance_to(press.at) <= reach
}

fn drop_if_second(event: Event) {
  if @is_dropping {
    event.prevent_default()
    event.stop_propagation()
  }
}

fn corner_of(control: Element) -> Point {
  box = control.get_bounding_client_rect()
  Point(box.x, box.y)
}
