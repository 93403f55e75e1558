// What the rock says of her timing.
import ../rules/fit
import ../rules/overlap
import ./field
import ./notes
import ./playback

pub live overlaps = overlap.find(field.prints, playback.borrowed_ghosts)
pub live clashes = overlap.clashes(@overlaps, notes.timing)
pub live untied = overlap.untied(@overlaps, playback.borrowed_ghosts)
pub live verdict = fit.judge(@overlaps, notes.timing)
pub live suspects = fit.suspects(@overlaps)
