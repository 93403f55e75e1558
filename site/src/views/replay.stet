// Plays the visitor's reconstruction beside the true scene.
import icons { Icon }
import ../rules/report { Line }
import ../rules/story
import ../rules/wording { clock_face }
import ../state/field
import ../state/notes
import ../state/playback
import ../state/review
import ./check { Check }
import ./stage { Stage }
import ./timeline { Timeline, TimingChoice }

pub view Replay() {
  <Reconstruction/>
  <TrueScene/>
  <div class="controls"><Transport/><TimingChoice/></div>
  if notes.timing.is_mine {
    <div class="timing">
      if not playback.ghosts.is_empty() { <Timeline/> }
      <Check/>
    </div>
  }
  <ul class="report" aria-label="How your ghosts did">
    if notes.has_seen_truth {
      for line in review.lines key line.tag { <ReportLine line={line}/> }
    } else {
      <li class="muted">
        "A ghost takes its path and its pace from your tags. "
        if notes.timing.is_mine {
          "You set its start, but its pauses still come from the true scene."
        } else {
          "Rock has no clock, so its start and its pauses come from the true scene."
        }
      </li>
    }
  </ul>
}

view ReportLine(line: Line) {
  <li style.border-color={line.tag.color}>
    <span>{in_words(line)}</span>
    if not line.mistakes.is_empty() {
      " "
      <button
        class="link small"
        aria-label="Show me {line.tag.name}’s mistakes"
        on.click={review.show(line.tag)}
      >
        "Show me"
      </button>
    }
  </li>
}

fn in_words(line: Line) -> Text {
  name = story.name_of(field.slab.scene, line.animal)
  count = line.mistakes.strays.size
  strays = if count == 0 { "" } else { ", and {count.with_noun("stray", "strays")}" }
  "{line.tag.title} is the {name}: {line.found} of its {line.unburied_count()} prints{strays}"
}

view Reconstruction() {
  <figure class="pane reconstruction">
    <Stage era={:today} label="Your ghosts"/>
    <figcaption>"Your reconstruction"</figcaption>
    if playback.ghosts.is_empty() {
      <div class="veil">
        <h2>"No ghosts walk here yet"</h2>
        <p>
          "Tag two or more of an animal’s clear prints in one color, and its ghost will follow them."
        </p>
      </div>
    }
  </figure>
}

view TrueScene() {
  <figure class="pane" tabindex="-1">
    if notes.has_seen_truth {
      <Stage era={:long_ago} label="The true scene"/>
      <p id="caption" role="status">{playback.caption?.text else ""}</p>
    } else {
      <div class="veil">
        <h2>"One afternoon, 113 million years ago"</h2>
        <p class="muted">
          "Seeing it gives away the answers, so you may like to try the questions first."
        </p>
        <button on.click={playback.unveil()}><Icon name={icons.eye}/>"Show the true scene"</button>
      </div>
    }
    <figcaption>"What really happened"</figcaption>
  </figure>
}

view Transport() {
  <fieldset class="transport" aria-label="Playback" disabled={playback.program.walkers.is_empty()}>
    <button class="primary play" on.click={playback.play_or_pause()}>
      if playback.is_playing {
        <Icon name={icons.pause}/>"Pause"
      } else {
        <Icon name={icons.play}/>"Play"
      }
    </button>
    <input
      type="range"
      aria-label="Time"
      min={playback.program.start().floor()}
      max={playback.program.end().ceil()}
      step="0.1"
      value={playback.time}
      on.input={
        playback.pause()
        playback.seek(value)
      }
    />
    <span id="clock">{clock_face(playback.time)}</span>
    if notes.has_seen_truth {
      <button
        class="ghost"
        disabled={playback.next_event is none}
        on.click={playback.go_to_next_event()}
      >
        <Icon name={icons.skip_forward}/>"Next event"
      </button>
    }
    <div class="segmented" role="group" aria-label="Speed">
      for speed in [1, 2, 4] {
        <button aria-pressed={speed == playback.speed} on.click={playback.set_speed(speed)}>
          "{speed}×"
        </button>
      }
    </div>
    <Follow/>
  </fieldset>
}

view Follow() {
  <label class="follow">
    "Follow"
    <select
      value={playback.followed.label()}
      on.change={
        if playback.leads.first_where(it => it.label() == value) is some(chosen) {
          playback.follow(chosen)
        }
      }
    >
      for choice in playback.leads key choice.label() {
        <option value={choice.label()}>{choice.label()}</option>
      }
    </select>
  </label>
}
