// The shelf that's open. Its number is in the address, so that it can be shared.
import browser
import router
import ../paint/riverbed { Riverbed }
import ../rules/dig { Dig, DigNumber }

pub var number: DigNumber = DigNumber.of(router.query("shelf")?.to_int() else 1) else 1
live open_dig = Dig(@number)
pub live slab = @open_dig.slab
pub live puzzles = @open_dig.puzzles
pub live prints = @slab.prints

pub var ground = Riverbed(7)

// This loads the page afresh, so that nothing which points at one shelf's prints outlives it.
pub fn go_to(next: DigNumber) { window.location.assign("?shelf={next}") }
