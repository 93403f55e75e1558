// The tools that the visitor works with.
import icons { Icon }
import ../rules/notebook { Tag }
import ../rules/wording
import ../state/field
import ../state/hand
import ../state/notes
import ./measure { Measure }

pub view Kit() {
  <section class="kit" aria-label="Tools">
    <header>
      <div class="segmented" role="group" aria-label="Tool">
        <button aria-pressed={hand.tool == :tag} on.click={hand.choose_tool(:tag)}>
          <Icon name={icons.footprints}/>"Tag"
        </button>
        <button aria-pressed={hand.tool == :measure} on.click={hand.choose_tool(:measure)}>
          <Icon name={icons.ruler}/>"Measure"
        </button>
      </div>
      <button class="ghost small end" disabled={not notes.can_undo} on.click={hand.undo()}>
        <Icon name={icons.undo_2}/>"Undo"
      </button>
    </header>
    match hand.tool {
      :tag => <Chalks/>
      :measure => <Measure/>
    }
  </section>
}

view Chalks() {
  <div class="chalks" role="group" aria-label="Chalk">
    for tag in Tag.all {
      count = notes.marks.tagged(tag).size
      <button
        class="plain chalk"
        style.background-color={tag.color}
        aria-label="{tag.title} chalk"
        aria-pressed={tag == hand.chalk}
        on.click={hand.choose_chalk(tag)}
      >
        if count > 0 { "{count}" }
      </button>
    }
    <button
      class="ghost small end"
      disabled={notes.marks.tagged(hand.chalk).is_empty()}
      on.click={hand.rub_out()}
    >
      "Rub out {hand.chalk.name}"
    </button>
  </div>
  <p id="chalk-note" role="status">{chalk_note()}</p>
}

fn chalk_note() -> Text {
  if notes.marks.tagged(hand.chalk).is_empty() {
    return "Give each animal a color. Click its prints, or drag from one along its track. "
      + "Drag bare rock to move along the shelf."
  }

  (_, trail) = notes.trails.first_where(((tag, _)) => tag == hand.chalk)
    else return "Hollows don’t say who made them. Tag a clear print of this animal too."
  wording.summary(field.prints, trail)
}
