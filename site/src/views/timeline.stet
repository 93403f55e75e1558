// Where the visitor times the afternoon herself.
import ../state/notes

pub view TimingChoice() {
  <div class="timing-choice">
    <span aria-hidden="true">"Timing"</span>
    <div class="segmented" role="group" aria-label="Timing">
      <button aria-pressed={not notes.timing.is_mine} on.click={notes.choose_timing(false)}>
        "Borrowed"
      </button>
      <button aria-pressed={notes.timing.is_mine} on.click={notes.choose_timing(true)}>
        "Mine"
      </button>
    </div>
  </div>
}
