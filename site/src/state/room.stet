// Whether the visitor is at the rock, or watching the replay.
import ./hand
import ./playback
import ./pointer

pub table Room | title: Str {
  rock         | "Study the rock"
  replay       | "Watch the afternoon"
}

pub var current = Room.rock

pub fn enter(next: Room) {
  if next == @current { return }
  @current = next
  hand.let_go()
  pointer.forget()
  if next == :replay { playback.start_over() } else { playback.pause() }
}
