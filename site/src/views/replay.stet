// Plays the visitor's reconstruction.
import icons { Icon }
import ../state/playback
import ./stage { Stage }

pub view Replay() {
  <figure class="pane">
    <Stage label="Your ghosts"/>
    <figcaption>"Your reconstruction"</figcaption>
    if playback.ghosts.is_empty() {
      <div class="veil">
        <h2>"No ghosts walk here yet"</h2>
        <p>
          "Tag two or more of an animal’s clear prints in one color, and its ghost will follow them."
        </p>
      </div>
    }
  </figure>
  <Transport/>
}

view Transport() {
  <fieldset class="transport" aria-label="Playback" disabled={playback.program.walkers.is_empty()}>
    <button class="primary play" on.click={playback.play_or_pause()}>
      if playback.is_playing {
        <Icon name={icons.pause}/>"Pause"
      } else {
        <Icon name={icons.play}/>"Play"
      }
    </button>
    <input
      type="range"
      aria-label="Time"
      min={playback.program.start().floor()}
      max={playback.program.end().ceil()}
      step="0.1"
      value={playback.time}
      on.input={
        playback.pause()
        playback.seek(value)
      }
    />
    <span id="clock">{clock_face(playback.time)}</span>
    <div class="segmented" role="group" aria-label="Speed">
      for speed in [1, 2, 4] {
        <button aria-pressed={speed == playback.speed} on.click={playback.set_speed(speed)}>
          "{speed}×"
        </button>
      }
    </div>
  </fieldset>
}

fn clock_face(time: F64) -> Text {
  seconds = time.floor().to_int_clamped()
  "{seconds / 60}:{(seconds % 60).zero_pad(2)}"
}
