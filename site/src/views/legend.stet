// Says whose mistakes are marked on the rock, and what the marks mean.
import ../rules/notebook { Tag }
import ../rules/story
import ../state/field
import ../state/review

pub view Legend(tag: Tag) {
  <div class="legend" style.border-color={tag.color}>
    <p id="legend" role="status">
      match review.line {
        none => <strong>"{tag.title} has no ghost, so nothing is marked."</strong>
        some(line) if line.mistakes.is_empty() => <strong>
          "{tag.title} has no mistakes left."
        </strong>
        some(line) => {
          name = story.name_of(field.slab.scene, line.animal)
          <strong>"{tag.title}’s mistakes. "</strong>
          "The {name}’s prints that you missed glow, and each stray has a cross."
        }
      }
    </p>
    <button class="small" on.click={review.hide()}>"Hide mistakes"</button>
  </div>
}
