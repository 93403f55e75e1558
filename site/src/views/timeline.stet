// Where the visitor times the afternoon herself.
import icons { Icon }
import ../rules/ghost { Ghost }
import ../rules/notebook { Start, Tag, latest_start }
import ../rules/wording { clock_face }
import ../state/notes
import ../state/playback

// The seconds that the timeline spans. There's room for every bar wherever it starts, so the scale
// never changes under her hand, and it says nothing of a borrowed start until that's marked.
live span = playback.borrowed_ghosts
    .map(it => {
      longest = F64(latest_start) + it.walker.duration()
      if notes.has_seen_truth { max(longest, it.walker.start()) } else { longest }
    })
    .max()
  else F64(latest_start)

fn percent(seconds: F64) -> F64 { 100.0 * seconds / @span }

pub view TimingChoice() {
  <div class="timing-choice">
    <span aria-hidden="true">"Timing"</span>
    <div class="segmented" role="group" aria-label="Timing">
      <button aria-pressed={not notes.timing.is_mine} on.click={notes.choose_timing(false)}>
        "Borrowed"
      </button>
      <button aria-pressed={notes.timing.is_mine} on.click={notes.choose_timing(true)}>
        "Mine"
      </button>
    </div>
  </div>
}

pub view Timeline() {
  <section class="timeline" aria-label="When each ghost takes its first step">
    for borrowed in playback.borrowed_ghosts key borrowed.tag { <Row borrowed={borrowed}/> }
    <div class="axis" aria-hidden="true">
      for second in 0..=latest_start by 60 {
        <span style.left="{percent(F64(second))}%">{clock_face(F64(second))}</span>
      }
    </div>
    if notes.has_seen_truth {
      <p class="muted">
        "▼ marks a borrowed start. Rock has no clock, so you aren’t scored on it."
      </p>
    }
  </section>
}

view Row(borrowed: Ghost) {
  live tag = borrowed.tag
  live start = notes.timing.start_of(@tag)

  <div class="ghost-row" style.color={@tag.color}>
    <span class="start">"{@tag.title} "<b>{clock_face(F64(@start))}</b></span>
    <div class="lane">
      <input
        type="range"
        id="start-{@tag.name}"
        aria-label="{@tag.title}’s start"
        aria-valuetext={clock_face(F64(@start))}
        style.width="calc({percent(F64(latest_start))}% + var(--thumb))"
        min="0"
        max={latest_start}
        value={@start}
        on.input={notes.set_start(@tag, value)}
      />
      <Bar tag={@tag} start={@start} duration={borrowed.walker.duration()}/>
      if notes.has_seen_truth {
        <span class="borrowed" style.left="{percent(borrowed.walker.start())}%">
          <span class="sr-only">"Borrowed start: "</span>
          {clock_face(borrowed.walker.start().round())}
        </span>
      }
      <i class="now" style.left="{percent(playback.time)}%"></i>
    </div>
    <Nudge tag={@tag} to={@start - 1} label="{@tag.title} a second earlier">
      <Icon name={icons.minus}/>
    </Nudge>
    <Nudge tag={@tag} to={@start + 1} label="{@tag.title} a second later">
      <Icon name={icons.plus}/>
    </Nudge>
  </div>
}

// Where the pointer took hold of a bar, and the start that the bar had then.
data Hold { x: F64, start: Start }

// The slider under it would jump to the pointer, so the bar is dragged by itself.
view Bar(tag: Tag, start: Start, duration: F64) {
  var hold: Hold? = none

  fn drag(event: PointerEvent) {
    from = @hold else return
    seconds = F64(from.start) + (event.client_x - from.x) * duration / event.width
    moved = seconds.round().to_int_clamped(0, latest_start)
    if moved != start { notes.set_start(tag, moved) }
  }

  <div
    class="bar"
    style.left="{percent(F64(start))}%"
    style.width="{percent(duration)}%"
    on.pointerdown={if event.button == 0 { @hold = Hold { x: event.client_x, start } }}
    on.pointermove={drag(event)}
    on.pointerup={
      @hold = none
      Window.focus("start-{tag.name}")
    }
    // The finger was scrolling the page.
    on.pointercancel={if @hold.take() is some(from) { notes.set_start(tag, from.start) }}
  ></div>
}

// On a phone, a second is narrower than a finger can place.
view Nudge(tag: Tag, to: Int, label: Str, children: view()) {
  <button
    class="ghost icon small"
    aria-label={label}
    disabled={Start.of(to) is none}
    on.click={if Start.of(to) is some(start) { notes.set_start(tag, start) }}
  >
    children()
  </button>
}
