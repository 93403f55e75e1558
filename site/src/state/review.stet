// The report on her tags, and whose mistakes are marked on the rock.
import browser
import ../rules/burial
import ../rules/notebook { Tag }
import ../rules/report { Line, Mistakes }
import ../rules/uncovered
import ./field
import ./hand
import ./notes
import ./playback
import ./presses
import ./room

// This is a search, so it's made just once, and only when there's a report.
live buried: List<Size> = if notes.has_seen_truth { burial.find(field.prints) } else { [] }

pub live lines =
  report.lines(field.slab, @buried, notes.marks, playback.borrowed_ghosts, notes.has_seen_truth)

// This outlasts the color's ghost, so that Undo brings its marks back.
pub var shown: Tag? = none

pub live line: Line? = report.line_for(@lines, @shown)
pub live mistakes = @line?.mistakes else Mistakes {}
pub live crosses = @mistakes.strays.map(print => uncovered.cross_on(field.prints, print))

pub fn show(tag: Tag) {
  claim never uses Storage.set

  hand.choose_chalk(tag)
  @shown = tag
  first = @mistakes.first_along(field.prints) else panic("only a line with a mistake offers this")
  room.go_to_prints([first], :jump)
}

// The rock moves up to where the button was.
pub fn hide() {
  claim never uses Storage.set

  presses.hold_off_rock()
  @shown = none
}

// Another tab may have cleared the notebook.
task drop_on_leaving_rock {
  run while room.current != :rock or not notes.has_seen_truth

  @shown = none
}

// The browser may keep the page as it is, for when she comes back from another shelf.
task drop_on_leaving_shelf {
  loop {
    _ = await window.next_pagehide()
    @shown = none
  }
}
