// Says whose mistakes are marked on the rock, and what the marks mean.
import browser
import ../paint/pen { size_of }
import ../rules/notebook { Tag }
import ../rules/story
import ../state/field
import ../state/hand
import ../state/review
import ../state/sight
import ../state/viewport

pub view Legend(tag: Tag) {
  // The rock has only just come up, so this waits until it has its size and its place.
  task arrive {
    await next_draw()
    go_to_first_mistake()
  }

  <div class="legend" style.border-color={tag.color}>
    <p id="legend" role="status">
      match review.line {
        none => <strong>"{tag.title} has no ghost, so nothing is marked."</strong>
        some(line) if line.mistakes.is_empty() => <strong>
          "{tag.title} has no mistakes left."
        </strong>
        some(line) => {
          name = story.name_of(field.slab.scene, line.animal)
          <strong>"{tag.title}’s mistakes. "</strong>
          "The {name}’s prints that you missed glow, and each stray has a cross."
        }
      }
    </p>
    <button class="small" on.click={review.hide()}>"Hide mistakes"</button>
  </div>
}

fn go_to_first_mistake() {
  claim never uses Storage.set

  print = review.mistakes.first_along(field.prints) else return
  window.scroll_to(0.0, 0.0)
  viewport.resize(size_of(sight.rock_canvas()))
  viewport.jump_into_sight(print)
  hand.inspect(print)
}
