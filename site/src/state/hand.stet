// What the visitor has in her hand, and what it does to the prints that she touches.
import ../rules/notebook { Tag, Tape }
import ../rules/tape { read_tape }
import ./asking
import ./field
import ./notes
import ./sight
import ./viewport

pub type Tool = tag | measure

pub var tool = Tool.tag
pub var chalk = Tag.red

// While she's pointing, touching a print only picks it. It's her answer once she confirms it.
type Pointing = off | searching | picked(Size)
var pointing = Pointing.off

// An answer from another tab leaves nothing to point for.
pub live is_pointing = @pointing != :off and asking.guess is none

pub fn pick() -> Size? {
  if @is_pointing and @pointing is :picked(print) { print } else { none }
}

// Where a tape that's half laid begins, and the one that was laid last.
pub var tape_start: Size? = none
pub var last_tape: Tape? = none

// The prints that a drag has passed over. They're tagged when it ends.
pub var swept: List<Size> = []

// The print that's under the lens.
pub var inspected: Size? = none

pub fn inspect(print: Size) { @inspected = print }

pub fn choose_tool(chosen: Tool) {
  let_go()
  @tool = chosen
}

pub fn choose_chalk(tag: Tag) {
  choose_tool(:tag)
  @chalk = tag
}

// Drops whatever is half done.
pub fn let_go() {
  (@tape_start, @last_tape, @swept, @pointing) = (none, none, [], :off)
}

pub fn toggle_pointing() {
  @pointing = if @is_pointing { :off } else { :searching }
  @tape_start = none
}

pub fn confirm_pick() {
  print = pick() else return
  if not sight.can_see_middle_of(print) {
    viewport.jump_into_sight(print)
    return
  }

  @pointing = :off
  asking.answer(:print(print))
}

pub fn undo() {
  let_go()
  notes.take_back()
}

pub fn touch(print: Size) {
  inspect(print)
  if @is_pointing {
    @pointing = :picked(print)
    return
  }

  tag = @chalk
  match @tool {
    :tag => notes.mark(marks => marks.toggle(print, tag))
    :measure => pin_tape(print)
  }
}

// Only a tape that spans a stride is left on the rock.
fn pin_tape(print: Size) {
  from = @tape_start.take() else {
    (@tape_start, @last_tape) = (print, none)
    return
  }

  if from == print { return }
  tape = Tape { from, to: print }
  @last_tape = tape
  if read_tape(field.prints, from, print) is :stride(_) { notes.mark(marks => marks.lay(tape)) }
}

pub fn lift_tapes() {
  let_go()
  notes.mark(marks => marks.tapes.clear())
}

pub fn sweep_over(print: Size) {
  if not @swept.has(print) { @swept.push(print) }
}

pub fn finish_sweep() {
  (prints, tag) = (replace(edit @swept, []), @chalk)
  if not prints.is_empty() { notes.mark(marks => marks.sweep(prints, tag)) }
}

pub fn drop_sweep() { @swept = [] }

pub fn rub_out() {
  tag = @chalk
  notes.mark(marks => marks.tags.retain((_, other) => other != tag))
}
