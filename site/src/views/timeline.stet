// Where the visitor times the afternoon herself.
import icons { Icon }
import ../rules/ghost { Ghost }
import ../rules/grip { Deed, Grip, Hold, Pointer }
import ../rules/notebook { Start, Tag, latest_start }
import ../rules/plane { Point }
import ../rules/wording { clock_face }
import ../state/notes
import ../state/playback

// The seconds that the timeline spans. There's room for every bar wherever it starts, so the scale
// never changes under her hand, and it says nothing of a borrowed start until that's marked.
live span = playback.borrowed_ghosts
    .map(it => {
      longest = F64(latest_start) + it.walker.duration()
      if notes.has_seen_truth { max(longest, it.walker.start()) } else { longest }
    })
    .max()
  else F64(latest_start)

fn percent(seconds: F64) -> F64 { 100.0 * seconds / @span }

pub view TimingChoice() {
  <div class="timing-choice">
    <span aria-hidden="true">"Timing"</span>
    <div class="segmented" role="group" aria-label="Timing">
      <button aria-pressed={not notes.timing.is_mine} on.click={notes.choose_timing(false)}>
        "Borrowed"
      </button>
      <button aria-pressed={notes.timing.is_mine} on.click={notes.choose_timing(true)}>
        "Mine"
      </button>
    </div>
  </div>
}

pub view Timeline() {
  <section class="timeline" aria-label="When each ghost takes its first step">
    for borrowed in playback.borrowed_ghosts key borrowed.tag { <Row borrowed={borrowed}/> }
    <div class="axis" aria-hidden="true">
      for second in 0..=latest_start by 60 {
        <span style.left="{percent(F64(second))}%">{clock_face(F64(second))}</span>
      }
    </div>
    if notes.has_seen_truth {
      <p class="muted">
        "▼ marks a borrowed start. Rock has no clock, so you aren’t scored on it."
      </p>
    }
  </section>
}

view Row(borrowed: Ghost) {
  live tag = borrowed.tag
  live start = notes.timing.start_of(@tag)

  <div class="ghost-row" style.color={@tag.color}>
    <span class="start">"{@tag.title} "<b>{clock_face(F64(@start))}</b></span>
    <div class="lane">
      <Line tag={@tag} start={@start}/>
      // The browser's slider jumps to a finger that only means to scroll, so it takes just the
      // keys.
      <input
        type="range"
        id="start-{@tag.name}"
        aria-label="{@tag.title}’s start"
        aria-valuetext={clock_face(F64(@start))}
        style.width="calc({percent(F64(latest_start))}% + var(--thumb))"
        min="0"
        max={latest_start}
        value={@start}
        on.input={notes.set_start(@tag, value)}
      />
      <Bar tag={@tag} start={@start} duration={borrowed.walker.duration()}/>
      if notes.has_seen_truth {
        <span class="borrowed" style.left="{percent(borrowed.walker.start())}%">
          <span class="sr-only">"Borrowed start: "</span>
          {clock_face(borrowed.walker.start().round())}
        </span>
      }
      <i class="now" style.left="{percent(playback.time)}%"></i>
    </div>
    <Nudge tag={@tag} to={@start - 1} label="{@tag.title} a second earlier">
      <Icon name={icons.minus}/>
    </Nudge>
    <Nudge tag={@tag} to={@start + 1} label="{@tag.title} a second later">
      <Icon name={icons.plus}/>
    </Nudge>
  </div>
}

// Every start that a ghost may have. A press on it brings the start there.
view Line(tag: Tag, start: Start) {
  <Handle
    class="line"
    style.left="0%"
    style.width="{percent(F64(latest_start))}%"
    tag={tag}
    start={start}
    seconds_wide={F64(latest_start)}
  />
}

// The time that a ghost is about. Wherever it's held, she has hold of its start.
view Bar(tag: Tag, start: Start, duration: F64) {
  <Handle
    class="bar"
    style.left="{percent(F64(start))}%"
    style.width="{percent(duration)}%"
    tag={tag}
    start={start}
    seconds_wide={duration}
    held_second={F64(start)}
  />
}

// Tells rules/grip.stet what the pointer does, and moves the start as that says. Without a
// `held_second`, a press takes hold of the one under the pointer.
view Handle(tag: Tag, start: Start, seconds_wide: F64, held_second: F64? = none, ...div) {
  var grip = Grip.free

  fn hear(deed: Deed) {
    (next, moved) = @grip.after(deed)
    @grip = next
    if moved is some(second) and second != start { notes.set_start(tag, second) }
  }

  fn pointer_of(event: PointerEvent) -> Pointer {
    at = Point(event.client_x, event.client_y)
    Pointer { id: event.id, at, pixels_wide: event.width, seconds_wide }
  }

  fn press(event: PointerEvent) {
    if event.button != 0 { return }
    second = held_second else (event.x * seconds_wide / event.width)
    hold = Hold { pointer: pointer_of(event), second, start }
    hear(if event.touch or event.pen { :finger_down(hold) } else { :mouse_down(hold) })
  }

  // The keys go on from where she let go.
  fn lift() {
    if @grip.is_held() { Window.focus("start-{tag.name}") }
    hear(:lift)
  }

  <div
    role="presentation"
    on.pointerdown={press(event)}
    on.pointermove={hear(:move(pointer_of(event)))}
    on.pointerup={lift()}
    on.click={hear(:click)}
    on.pointercancel={hear(:cancel)}
    ...
  ></div>
}

// On a phone, a second is narrower than a finger can place.
view Nudge(tag: Tag, to: Int, label: Str, children: view()) {
  <button
    class="ghost icon small"
    aria-label={label}
    disabled={Start.of(to) is none}
    on.click={if Start.of(to) is some(start) { notes.set_start(tag, start) }}
  >
    children()
  </button>
}
