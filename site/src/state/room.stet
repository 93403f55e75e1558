// Whether the visitor is at the rock, or watching the replay.
import browser
import ./field
import ./hand
import ./playback
import ./pointer
import ./presses
import ./viewport

pub table Room | title: Str {
  rock         | "Study the rock"
  replay       | "Watch the afternoon"
}

pub var current = Room.rock

pub fn enter(next: Room) {
  if next == @current { return }
  @current = next
  hand.let_go()
  pointer.forget()
  if next == :replay { playback.start_over() } else { playback.pause() }
}

// The view glides to all of the prints, or jumps to the first.
pub type Arrival = glide | jump

// Takes her from the replay to some prints on the rock, and puts the lens on the first.
pub action go_to_prints(prints: List<Size>, arrival: Arrival) {
  restart if running

  claim never uses Storage.set

  enter(:rock)
  presses.hold_off_rock()

  // A jump asks what she can see, so the rock has to be drawn first.
  if arrival == :jump { await next_draw() }

  // On a phone the replay's buttons are far down the page, and the rock is at its top.
  window.scroll_to(0.0, 0.0)
  hand.inspect(prints[0])
  match arrival {
    :glide => viewport.glide_to(prints.map(print => field.prints[print].place()))
    :jump => viewport.jump_into_sight(prints[0])
  }
}
