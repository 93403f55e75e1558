// When a pointer on the timeline moves a ghost's start.
import ./notebook { Start, latest_start }
import ./plane { Point }

// A finger that has gone this many pixels sideways isn't scrolling the page.
const drag_slack = 8.0

// Where a pointer is in the window, and the width of what it's holding.
pub data Pointer { id: Int, at: Point, pixels_wide: F64, seconds_wide: F64 }

// The pointer as it came down, the second that it took hold of, and the row's start at the time.
pub data Hold { pointer: Pointer, second: F64, start: Start }

// A pen counts as a finger.
pub type Deed = mouse_down(Hold) | finger_down(Hold) | move(Pointer) | lift | click | cancel

// A finger that's `undecided` or `lifted` has moved nothing yet, and `aim` is where a tap would.
pub type Grip = free | undecided(hold: Hold, aim: Start) | dragging(Hold) | lifted(aim: Start)

// The grip that comes of a deed, and where the start goes, if it moves.
pub fn Grip.after(self, deed: Deed) -> (Grip, Start?) {
  match (self, deed) {
    // A mouse drags from the moment that it's pressed. A finger may only mean to scroll.
    (_, :mouse_down(hold)) => (:dragging(hold), hold.aim(hold.pointer))
    (_, :finger_down(hold)) => (:undecided(hold, hold.aim(hold.pointer)), none)

    // It begins to drag once it has gone sideways, and from then on the start follows it.
    (:undecided(hold, _), :move(to)) if to.id == hold.pointer.id => if hold.is_sideways(to) {
      (:dragging(hold), hold.aim(to))
    } else {
      (:undecided(hold, hold.aim(to)), none)
    }
    (:dragging(hold), :move(to)) if to.id == hold.pointer.id => (self, hold.aim(to))
    (:dragging(_), :lift) => (:free, none)

    // If it lifts before that, it has tapped only if a click follows. A touch that only stops the
    // page from coasting makes none.
    (:undecided(_, aim), :lift) => (:lifted(aim), none)
    (:lifted(aim), :click) => (:free, aim)

    // The browser cancels a finger that scrolls, even if it set off sideways, so this undoes it.
    (:dragging(hold), :cancel) => (:free, hold.start)
    (_, :cancel) => (:free, none)

    else => (self, none)
  }
}

pub fn Grip.is_held(self) -> Bool { self is :undecided(_, _) | :dragging(_) }

fn Hold.is_sideways(self, to: Pointer) -> Bool {
  way = to.at - @pointer.at
  way.x.abs() > max(drag_slack, way.y.abs())
}

fn Hold.aim(self, to: Pointer) -> Start {
  seconds = (to.at.x - @pointer.at.x) * to.seconds_wide / to.pixels_wide
  (@second + seconds).round().to_int_clamped(0, latest_start)
}
