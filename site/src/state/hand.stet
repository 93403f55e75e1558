// What the visitor has in her hand, and what it does to the prints that she touches.
import ../rules/notebook { Tag }
import ./notes

pub var chalk = Tag.red

// The prints that a drag has passed over. They're tagged when it ends.
pub var swept: List<Size> = []

// The print that's under the lens.
pub var inspected: Size? = none

pub fn inspect(print: Size) { @inspected = print }

pub fn choose_chalk(tag: Tag) { @chalk = tag }

pub fn touch(print: Size) {
  inspect(print)
  tag = @chalk
  notes.mark(marks => marks.toggle(print, tag))
}

pub fn sweep_over(print: Size) {
  if not @swept.has(print) { @swept.push(print) }
}

pub fn finish_sweep() {
  (prints, tag) = (replace(edit @swept, []), @chalk)
  if not prints.is_empty() { notes.mark(marks => marks.sweep(prints, tag)) }
}

pub fn drop_sweep() { @swept = [] }

pub fn rub_out() {
  tag = @chalk
  notes.mark(marks => marks.tags.retain((_, other) => other != tag))
}
