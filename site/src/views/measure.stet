// What the tape says.
import ../rules/animal { running_stride }
import ../rules/tape { Reading, Stride, read_tape }
import ../state/field
import ../state/hand
import ../state/notes

pub view Measure() {
  live reading = hand.last_tape.map(tape => read_tape(field.prints, tape.from, tape.to))

  <div id="tape-note" role="status">
    match @reading {
      some(:stride(stride)) => <StrideFigures stride={stride}/>
      some(other) => <p>{why_not_a_stride(other)}</p>
      none if hand.tape_start is not none => <p>"Now click the next print of the same foot."</p>
      none => <p>
        "A stride goes from one print to the next of the same foot. Click both. "
        "If it’s more than {running_stride.to_fixed(0)} foot lengths, the animal was running."
      </p>
    }
  </div>
  if not notes.marks.tapes.is_empty() {
    <button class="link small lift" on.click={hand.lift_tapes()}>"Lift all tapes"</button>
  }
}

view StrideFigures(stride: Stride) {
  percent = min(100.0, 50.0 * stride.foot_lengths() / running_stride)

  <dl class="figures">
    <div><dt>"Stride"</dt><dd>"{stride.length.to_fixed(1)} m"</dd></div>
    <div><dt>"Foot lengths"</dt><dd>{stride.foot_lengths().to_fixed(1)}</dd></div>
    <div>
      <dt>
        if stride.gait() == :running { "Running at" } else { "Walking at" }
      </dt>
      <dd>"{stride.kilometers_an_hour().to_fixed(0)} km/h"</dd>
    </div>
  </dl>
  <div class="gauge" aria-hidden="true">
    <span>"walk"</span>
    <span>"run"</span>
    <i style.left="{percent}%"></i>
  </div>
}

table why_not_a_stride(reading: Reading) -> Str {
  :worn            => "A hollow is too worn to measure a stride from. Try two clear prints."
  :mismatched      => "Those prints differ in shape or size, so two animals made them."
  :opposite_feet   => "That’s a left foot and a right. A stride ends on the foot that it began with."
  :several_strides => "That’s more than one stride. Try the very next print of the same foot."
  :gap             => "The steps between are lost, worn or uneven, so there’s no sure speed. Try another stride."
  :stride(_)       => ""
}
