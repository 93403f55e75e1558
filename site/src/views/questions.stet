// The questions, one at a time.
import icons { Icon }
import ../rules/question { Answer, Question }
import ../rules/quiz { Puzzle }
import ../rules/wording
import ../state/asking
import ../state/field
import ../state/hand
import ../state/presses { is_first_click }
import ../state/room
import ../state/viewport

pub view Questions() {
  <section class="questions" aria-label="Questions" tabindex="-1">
    <header>
      for index, verdict in asking.verdicts key index { <Pip index={index} verdict={verdict}/> }
      <span class="end"></span>
      for (letter, place) in asking.flags key letter {
        <button
          class="ghost small"
          aria-label="Go to flag {letter}"
          on.click={viewport.glide_to([place])}
        >
          <Icon name={icons.flag}/>{letter}
        </button>
      }
    </header>
    if asking.puzzle is some(puzzle) {
      <h2 id="prompt">{wording.prompt(field.prints, puzzle.question)}</h2>
      <p id="verdict" role="status">
        if asking.guess is some(guess) {
          <Verdict puzzle={puzzle} guess={guess}/>
        } else {
          <span class="muted">{wording.hint(puzzle.question)}</span>
        }
      </p>
      <div class="choices" key={asking.position}>
        if asking.guess is none { <Choices question={puzzle.question}/> } else { <Onward/> }
      </div>
    }
  </section>
}

view Pip(index: Size, verdict: Bool?) {
  <button
    class="plain pip"
    class.right={verdict == true}
    class.wrong={verdict == false}
    aria-label="Question {index + 1}"
    aria-current={if index == asking.position { "step" }}
    on.click={asking.open(index)}
  >
    match verdict {
      none => "{index + 1}"
      some(true) => "✓"
      some(false) => "✗"
    }
  </button>
}

view Choices(question: Question) {
  for choice in question.choices() key wording.label(choice) {
    <button on.click={if is_first_click(event.click_count) { asking.answer(choice) }}>
      {wording.label(choice)}
    </button>
  }
  if question.choices().is_empty() { <Pointing/> }
}

view Pointing() {
  if hand.is_pointing {
    <p id="pick" role="status">
      if hand.pick() is some(print) {
        (name, remark) = wording.description(field.prints[print])
        "Picked: " <strong>"{name}. "</strong>{remark}
      } else {
        <strong>"Now click one of its prints there."</strong>
      }
    </p>
  }
  <button aria-pressed={hand.is_pointing} on.click={hand.toggle_pointing()}>
    <Icon name={icons.crosshair}/>if hand.is_pointing { "Cancel" } else { "Point to the place" }
  </button>
  if hand.is_pointing {
    <button
      class="primary"
      disabled={hand.pick() is none}
      on.click={if is_first_click(event.click_count) { hand.confirm_pick() }}
    >
      "Answer with this print"
    </button>
  }
}

view Verdict(puzzle: Puzzle, guess: Answer) {
  if puzzle.finding.accepts(guess) {
    <strong class="success">"Right. "</strong>
  } else {
    <strong class="danger">"Not quite. "</strong>
  }
  {wording.reason(field.prints, puzzle.question, puzzle.finding)}
}

view Onward() {
  unanswered = asking.verdicts[asking.position..].find(none).map(ahead => asking.position + ahead)

  if (unanswered else asking.verdicts.find(none)) is some(next) {
    <button
      class="primary end"
      on.click={if is_first_click(event.click_count) { asking.open(next) }}
    >
      "Next question"
    </button>
  } else {
    right = asking.verdicts.count(verdict => verdict == true)
    <strong id="score">"You read {right} of {asking.verdicts.size} right."</strong>
    <button
      class="primary end"
      on.click={if is_first_click(event.click_count) { room.enter(:replay) }}
    >
      "See it happen"
    </button>
  }
}
