// The notebook for the open shelf. Every shelf's is kept in the browser.
import storage
import extra/undo
import ../rules/edition { earlier_key, replaced_questions, storage_key }
import ../rules/notebook { Marks, Notebook, Start, Tag }
import ../rules/notebooks { Notebooks }
import ../rules/trail { Trail }
import ../rules/question { Answer }
import ./field

var history = undo.History<Marks>.new()

// The marks that the history leads up to.
var last_saved_marks = Marks {}

// Work from the earlier edition stands in until something is saved in this one.
live earlier_saved = storage.slot(earlier_key, Notebooks())
live inherited = @earlier_saved.value.carried_over(replaced_questions)
live saved = storage.slot(storage_key, @inherited, on.outside_change: drop_stale_history())
live open_notebook = @saved.value.for_shelf(field.number)

pub live marks = @open_notebook.marks.within(field.prints.size)
pub live guesses = @open_notebook.guesses
pub live has_seen_truth = @open_notebook.has_seen_truth
pub live timing = @open_notebook.timing
pub live is_blank = @open_notebook == Notebook {}
pub live can_undo = @history.can_undo()

pub live trails: List<(Tag, Trail)> = Tag.all.filter_map(tag => {
  some((tag, try trail.follow(field.prints, @marks.tagged(tag))))
})

// Makes a change that Undo takes back as one.
pub fn mark(change: fn(edit Marks)) {
  var changed = copy @marks
  @history.change(edit changed, change)
  save_marks(changed)
}

pub fn take_back() {
  var earlier = copy @marks
  if @history.undo(edit earlier) { save_marks(earlier) }
}

// Undo would erase marks that another tab has made on this shelf.
fn drop_stale_history() {
  if @marks != @last_saved_marks { @history.clear() }
}

// Only the first guess at a question counts.
pub fn record_guess(question: Size, guess: Answer) {
  shelf = field.number
  @saved.change(all => all.record_guess(shelf, question, guess))
}

pub fn see_truth() {
  shelf = field.number
  @saved.change(all => all.see_truth(shelf))
}

// The timing isn't among the marks, so Undo knows nothing of it.
pub fn choose_timing(is_mine: Bool) {
  shelf = field.number
  @saved.change(all => all.choose_timing(shelf, is_mine))
}

pub fn set_start(tag: Tag, start: Start) {
  shelf = field.number
  @saved.change(all => all.set_start(shelf, tag, start))
}

fn save_marks(new_marks: Marks) {
  shelf = field.number
  @last_saved_marks = new_marks
  @saved.change(all => all.save_marks(shelf, new_marks))
}
