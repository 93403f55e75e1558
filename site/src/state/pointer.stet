// Sorts the pointer's doings on the rock into clicks, sweeps along a track, and pans.
import extra/gestures
import ../rules/plane { Point }
import ../rules/print { pointed_at }
import ./field
import ./hand
import ./presses
import ./sight
import ./viewport

// How many pixels outside a print still count as on it.
const click_slack = 12.0
const sweep_slack = 4.0

var pointers = gestures.Pointers.new()
pub var is_over_print = false

pub fn press(event: PointerEvent) {
  if event.button != 0 or presses.hold_off_rock.running { return }
  @pointers.press(event)

  // A second finger turns a sweep into a pinch.
  hand.drop_sweep()
  if @pointers.count() == 1 and hand.tool == :tag and not hand.is_pointing {
    sweep_at(Point(event.x, event.y))
  }
}

pub fn move(event: PointerEvent) {
  if @pointers.count() == 0 and not presses.hold_off_rock.running { hover(Point(event.x, event.y)) }
  motion = @pointers.move(event) else return
  if hand.swept.is_empty() { viewport.follow(motion) } else { sweep_along(motion) }
}

pub fn lift(event: PointerEvent) {
  if @pointers.lift(event) {
    hand.drop_sweep()
    if print_at(Point(event.x, event.y), click_slack) is some(print) { hand.touch(print) }
  } else {
    hand.finish_sweep()
  }
}

pub fn cancel(event: PointerEvent) {
  @pointers.cancel(event)
  hand.drop_sweep()
}

// A canvas that's removed in the middle of a drag never hears the end of it.
pub fn forget() { @pointers = gestures.Pointers.new() }

fn hover(pixel: Point) {
  found = print_at(pixel, click_slack)
  @is_over_print = found is not none
  if found is some(print) { hand.inspect(print) }
}

// A quick drag reports few positions, so this also tries those in between.
fn sweep_along(motion: gestures.Motion) {
  (end, way) = (Point(motion.x, motion.y), Point(motion.dx, motion.dy))
  count = (way.length() / sweep_slack).to_int_clamped(1, 1000)
  for back in reverse 0..count { sweep_at(end - way * (F64(back) / F64(count))) }
}

fn sweep_at(pixel: Point) {
  if print_at(pixel, sweep_slack) is some(print) { hand.sweep_over(print) }
}

// A drag goes on past the edge of the picture or the window, over prints that can't be seen.
fn print_at(pixel: Point, slack: F64) -> Size? {
  place = viewport.frame.place_at(pixel)
  print = try pointed_at(field.prints, place, slack / viewport.frame.scale())
  if sight.can_see_part_of(print) { print } else { none }
}
