// The question that the visitor is on.
import ../rules/plane { Point }
import ../rules/question { Answer }
import ./field
import ./hand
import ./notes
import ./viewport

pub var position: Size = 0
pub live puzzle = field.puzzles.get(@position)
pub live guess = notes.guesses.get(@position)

// For each question, whether its answer was right, or none if it hasn't one yet.
pub live verdicts = List<Bool?>.filled_by(field.puzzles.size, index => {
  some(field.puzzles[index].finding.accepts(try notes.guesses.get(index)))
})

// The prints that show the answer, once it has been given.
pub live evidence: List<Size> = if @guess is none { [] } else { @puzzle?.finding.evidence else [] }

// The flags that stand on the rock, each with its letter.
pub live flags: List<(Text, Point)> = @puzzle?.question.markers(field.prints) else []

pub fn open(index: Size) {
  hand.let_go()
  @position = index
  if @guess is none { show_flags() } else { show_evidence() }
}

pub fn answer(given: Answer) {
  notes.record_guess(@position, given)
  show_evidence()
}

fn show_flags() {
  if @puzzle?.question.flags().first() is some(print) { hand.inspect(print) }
  viewport.glide_to(@flags.map(((_, place)) => place))
}

fn show_evidence() {
  if @evidence.first() is some(print) { hand.inspect(print) }
  viewport.glide_to(@evidence.map(print => field.prints[print].place()))
}
