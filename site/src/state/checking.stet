// What the rock says of her timing.
import ../rules/fit
import ../rules/overlap { Overlap }
import ./field
import ./notes
import ./playback
import ./room

pub live overlaps = overlap.find(field.prints, playback.borrowed_ghosts)
pub live clashes = overlap.clashes(@overlaps, notes.timing)
pub live untied = overlap.untied(@overlaps, playback.borrowed_ghosts)
pub live verdict = fit.judge(@overlaps, notes.timing)
pub live suspects = fit.suspects(@overlaps)

// The prints of the clash that she has chosen. It's marked for as long as it still clashes.
var chosen: (Size, Size)? = none

pub live marked: Overlap? = if notes.timing.is_mine {
  @clashes.first_where(it => it.prints() == @chosen)
} else {
  none
}

task drop_cleared_clash {
  run while @chosen is not none and @marked is none

  @chosen = none
}

pub fn choose(clash: Overlap) {
  @chosen = clash.prints()
  playback.pause()
  playback.seek(clash.moment(playback.ghosts, notes.timing))
  playback.follow(:ghost(clash.upper.tag))
}

pub fn show_on_rock(clash: Overlap) {
  room.go_to_prints([clash.upper.print, clash.lower.print], :glide)
}
