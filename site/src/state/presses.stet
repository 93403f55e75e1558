// If a control moves or goes as it's pressed, the second half of a double press would land on
// whatever has come up there. This drops it, before any handler or any of the browser's controls
// hears of it. Stet drops only a click, and the rock, the lines and a slider act before that.
import browser
import ../rules/plane { Point }

// How many pixels apart the two halves may be.
const mouse_reach = 16.0
const finger_reach = 48.0

// A control may sink by this many pixels while it's held.
const control_play = 2.0

// `corner` is where the control was as the pointer came down.
data Press { control: Element, corner: Point, at: Point }

var first: Press? = none
var is_dropping = false

pub fn guard() {
  window.on_pointerdown(event => begin(event), capture: true)
  window.on_touchstart(event => drop_if_second(event), capture: true, passive: false)
  window.on_mousedown(event => drop_if_second(event), capture: true)
  window.on_change(event => finish(event), capture: true)
  window.on_click(event => {
    // A key that presses a button makes a click with a count of 0.
    if event.detail > 0 { drop_if_second(event) }
    finish(event)
  }, capture: true)
}

fn begin(event: browser.PointerEvent) {
  @is_dropping = expect_second.running and @first is some(press) and is_second_half(event, press)
  drop_if_second(event)
  if @is_dropping { return }

  expect_second.stop()
  @first = event.target_element?.closest("button, select, dialog, .lane").map(control => Press {
    control,
    corner: corner_of(control),
    at: Point(event.client_x, event.client_y),
  })
}

fn finish(event: Event) {
  if not @is_dropping and @first?.control.contains(event.target_element) == true { expect_second() }
}

// A slow phone may spend most of the time drawing, so that isn't counted.
action expect_second() {
  restart if running

  _ = await Window.next_frame()
  await sleep(500ms)
}

fn is_second_half(event: browser.PointerEvent, press: Press) -> Bool {
  // The page isn't told where a select's list was pressed, and the list always goes.
  if press.control.matches("select") { return not press.control.contains(event.target_element) }

  reach = if event.pointer_type == "mouse" { mouse_reach } else { finger_reach }
  has_stayed = corner_of(press.control).distance_to(press.corner) <= control_play
    and press.control.contains(document.element_from_point(press.at.x, press.at.y))
  not has_stayed and Point(event.client_x, event.client_y).distance_to(press.at) <= reach
}

fn drop_if_second(event: Event) {
  if @is_dropping {
    event.prevent_default()
    event.stop_propagation()
  }
}

fn corner_of(control: Element) -> Point {
  box = control.get_bounding_client_rect()
  Point(box.x, box.y)
}
