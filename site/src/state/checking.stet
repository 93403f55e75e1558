// What the rock says of her timing.
import browser
import ../rules/fit
import ../rules/overlap { Overlap }
import ./field
import ./hand
import ./notes
import ./playback
import ./presses
import ./room
import ./viewport

pub live overlaps = overlap.find(field.prints, playback.borrowed_ghosts)
pub live clashes = overlap.clashes(@overlaps, notes.timing)
pub live untied = overlap.untied(@overlaps, playback.borrowed_ghosts)
pub live verdict = fit.judge(@overlaps, notes.timing)
pub live suspects = fit.suspects(@overlaps)

// The prints of the clash that she has chosen. It's marked for as long as it still clashes.
var chosen: (Size, Size)? = none

pub live marked: Overlap? = if notes.timing.is_mine {
  @clashes.first_where(it => it.prints() == @chosen)
} else {
  none
}

task drop_cleared_clash {
  run while @chosen is not none and @marked is none

  @chosen = none
}

pub fn choose(clash: Overlap) {
  @chosen = clash.prints()
  playback.pause()
  playback.seek(clash.moment(playback.ghosts, notes.timing))
  playback.follow(:ghost(clash.upper.tag))
}

pub fn show_on_rock(clash: Overlap) {
  room.enter(:rock)
  presses.hold_off_rock()
  hand.inspect(clash.upper.print)
  viewport.glide_to([clash.upper, clash.lower].map(step => field.prints[step.print].place()))

  // On a phone the clashes are far down the page, and the rock is at its top.
  window.scroll_to(0.0, 0.0)
}
