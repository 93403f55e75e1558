// The report on her tags.
import ../rules/report
import ./field
import ./notes
import ./playback

pub live lines =
  report.lines(field.slab, notes.marks, playback.borrowed_ghosts, notes.has_seen_truth)
