// Every shelf's notebook, as the browser keeps them. They change only by the methods here.
import json { Json }
import ./notebook { Marks, Notebook, Start, Tag, Timing }
import ./question { Answer }

pub type Notebooks { by_shelf: Map<Int, Notebook> = Map() }
  // A first answer stands: nothing changes it or takes it away, on any shelf.
  claim every method {
    every shelf, book in old @by_shelf {
      every question, guess in book.guesses { @for_shelf(shelf).guesses.get(question) == guess }
    }
  }

pub Notebooks is Json

pub fn Notebooks.new() -> Notebooks { Notebooks {} }

pub fn Notebooks.for_shelf(self, shelf: Int) -> Notebook { @by_shelf.get(shelf) else Notebook {} }

pub spec fn Notebooks.guess_at(self, shelf: Int, question: Size) -> Answer? {
  @for_shelf(shelf).guesses.get(question)
}

pub fn Notebooks.record_guess(edit self, shelf: Int, question: Size, guess: Answer) {
  claim @guess_at(shelf, question) == (old @guess_at(shelf, question) else guess)

  // It answers no other question.
  claim every other_shelf: Int {
    every other: Size {
      (other_shelf, other) == (shelf, question)
        or @guess_at(other_shelf, other) == (old self).guess_at(other_shelf, other)
    }
  }

  // It leaves every shelf's tags, tapes and timing alone.
  claim every other: Int {
    identical(@for_shelf(other).marks, (old self).for_shelf(other).marks)
      and identical(@for_shelf(other).timing, (old self).for_shelf(other).timing)
  }

  edit book = @by_shelf.get_or_insert(shelf, Notebook {})
  if not book.guesses.has(question) { book.guesses[question] = guess }
}

pub fn Notebooks.save_marks(edit self, shelf: Int, take marks: Marks) {
  claim identical(@for_shelf(shelf), Notebook { ..old @for_shelf(shelf), marks })
  claim every other: Int {
    other == shelf or identical(@for_shelf(other), (old self).for_shelf(other))
  }

  @by_shelf.get_or_insert(shelf, Notebook {}).marks = marks
}

pub fn Notebooks.see_truth(edit self, shelf: Int) {
  claim identical(@for_shelf(shelf), Notebook { ..old @for_shelf(shelf), has_seen_truth: true })
  claim every other: Int {
    other == shelf or identical(@for_shelf(other), (old self).for_shelf(other))
  }

  @by_shelf.get_or_insert(shelf, Notebook {}).has_seen_truth = true
}

pub fn Notebooks.choose_timing(edit self, shelf: Int, is_mine: Bool) {
  claim identical(@for_shelf(shelf).timing, Timing { ..old @for_shelf(shelf).timing, is_mine })
  claim differ_only_in_timing(self, old self, shelf)

  @by_shelf.get_or_insert(shelf, Notebook {}).timing.is_mine = is_mine
}

pub fn Notebooks.set_start(edit self, shelf: Int, tag: Tag, start: Start) {
  spec before = old @for_shelf(shelf).timing
  claim every color: Tag {
    @for_shelf(shelf).timing.start_of(color)
      == if color == tag { start } else { before.start_of(color) }
  }

  claim @for_shelf(shelf).timing.is_mine == before.is_mine
  claim differ_only_in_timing(self, old self, shelf)

  @by_shelf.get_or_insert(shelf, Notebook {}).timing.starts[tag] = start
}

// No tag, tape or answer differs on any shelf, and nor does another shelf's timing.
spec fn differ_only_in_timing(now: Notebooks, before: Notebooks, shelf: Int) -> Bool {
  timing = now.for_shelf(shelf).timing
  identical(now.for_shelf(shelf), Notebook { ..before.for_shelf(shelf), timing })
    and every other: Int {
      other == shelf or identical(now.for_shelf(other), before.for_shelf(other))
    }
}

// What's kept of notebooks from an edition in which some questions were different.
pub fn Notebooks.carried_over(self, replaced: [(Int, Size)]) -> Notebooks {
  claim every shelf: Int {
    every question: Size {
      result.guess_at(shelf, question)
        == if replaced.has((shelf, question)) { none } else { @guess_at(shelf, question) }
    }
  }

  claim every shelf: Int {
    identical(result.for_shelf(shelf).marks, @for_shelf(shelf).marks)
      and result.for_shelf(shelf).has_seen_truth == @for_shelf(shelf).has_seen_truth
  }

  var by_shelf = copy @by_shelf
  for (shelf, question) in replaced {
    if edit by_shelf.get(shelf) is some(book) { _ = book.guesses.swap_remove(question) }
  }

  Notebooks { by_shelf }
}
