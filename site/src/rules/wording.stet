// The questions, their answers and what the visitor has found, in words.
import ./notebook { Tag }
import ./overlap { Overlap }
import ./print { Print }
import ./question { Answer, Finding, Flag, Question }
import ./tape { Stride, stride_from }
import ./trail { Trail }

pub fn prompt(prints: [Print], question: Question) -> Text {
  first = question.flags().first().map(flag => species_of(prints[flag])) else ""
  match question {
    :gait(_) => "Was the {first} walking or running as it left flag A?"
    :lost_foot(_, _) => "The {first} at flag A has a print missing, at the “?”. Which foot made it?"
    :drink(_) => "Where did the {first} at flag A stop to drink?"
    :order(_, b) => "Which came by first, the {first} at A or the {species_of(prints[b])} at B?"
    :bolt(_) => "Where did the {first} at flag A break into a run?"
    :faster(_, b) =>
      "Which left its flag faster, the {first} at A or the {species_of(prints[b])} at B?"
    :headcount => "How many animals crossed this shelf?"
  }
}

pub table hint(question: Question) -> Str {
  :gait(_)         => "Choose Measure. Click the flagged print, then the same foot’s next one."
  :lost_foot(_, _) => "Follow its track to the gap, and look at the feet on either side."
  :drink(_)        => "The ripples are the old lake bed. Look for two feet side by side."
  :order(_, _)     => "Follow them to where one trod on the other’s print."
  :bolt(_)         => "Tag its track, and measure strides until you find the first that’s a run."
  :faster(_, _)    => "Measure the stride that starts at each flag."
  :headcount       => "No two animals have feet of the same shape and size. Tag one of each."
}

pub fn label(answer: Answer) -> Text {
  match answer {
    :gait(:walking) => "Walking"
    :gait(:running) => "Running"
    :side(:left) => "Left"
    :side(:right) => "Right"
    :flag(flag) => "The one at {flag.letter}"
    :count(count) => "{count}"
    :print(_) => "This print"
  }
}

// What a print is, as a name and a remark.
pub fn description(print: Print) -> (Text, Text) {
  centimeters = (100.0 * print.length).to_fixed(0)
  foot = print.foot else return ("A worn hollow", "Its toes are gone. {centimeters} cm")
  (foot.species.title, "A {foot.side.name} foot, {centimeters} cm long")
}

// What a color's tags come to.
pub fn summary(prints: [Print], trail: Trail) -> Text {
  count = trail.steps.count(step => step.print is not none)
  tagged = "{count.with_noun("print", "prints")} tagged as one {trail.animal.species.title}’s."
  if trail.steps.size == count { return tagged }
  filled_in = (trail.steps.size - count).with_noun("more step", "more steps")
  opening = "{tagged} Left and right alternate, so the gaps call for"
  if trail.is_measured(prints) { return "{opening} {filled_in}, shown dotted." }
  "{opening} about {filled_in}, shown dotted. The rock doesn’t settle how many."
}

pub fn clock_face(time: F64) -> Text {
  seconds = time.floor().to_int_clamped()
  "{seconds / 60}:{(seconds % 60).zero_pad(2)}"
}

pub fn tally(overlaps: Size, clashes: Size) -> Text {
  if overlaps == 0 { return "No overlaps, so there’s nothing to check." }
  verb = if clashes == 1 { "clashes" } else { "clash" }
  "{clashes} of {overlaps.with_noun("overlap", "overlaps")} {verb}."
}

pub fn clash(prints: [Print], clashing: Overlap) -> Text {
  meters = clashing.place(prints).x.to_fixed(0)
  "{meters} m: {clashing.upper.tag.name} on {clashing.lower.tag.name}"
}

// Such as "red, blue and white", where `conjunction` is "and".
pub fn colors(tags: [Tag], conjunction: Str) -> Text {
  names = tags.map(tag => "{tag.name}")
  if names.size < 2 { return names.join("") }
  "{names[..names.size - 1].join(", ")} {conjunction} {names[names.size - 1]}"
}

// How the prints show the answer.
pub fn reason(prints: [Print], question: Question, finding: Finding) -> Text {
  evidence = finding.evidence.map(index => prints[index])
  match question {
    :gait(flag) => {
      stride = stride_at(prints, flag)
      "It was {stride.gait().name}. That stride is {size_of(stride)}, and a run is over 8."
    }
    :lost_foot(_, _) => {
      side = evidence[0].foot?.side else panic("evidence is clear")
      "The prints before and after are both {side.name} feet, so a {side.other().name} fell between."
    }
    :drink(_) => "Its feet are side by side on the old shoreline, {how_far(evidence[0])}."
    :order(_, _) => {
      (first, second) = if finding.answer == :flag(:a) {
        (Flag.a, Flag.b)
      } else {
        (Flag.b, Flag.a)
      }

      "{first.letter} came first. A print of {second.letter}’s lies on top of one of {first.letter}’s, {how_far(evidence[0])}."
    }
    :bolt(_) => {
      stride = stride_at(prints, finding.evidence[0])
      "It pushed off {how_far(evidence[0])}, where its stride jumps to {size_of(stride)}."
    }
    :faster(a, b) => "The strides give {speed_at(prints, a)} at A, and {speed_at(prints, b)} at B."
    :headcount => {
      feet = evidence.map(print => "{species_of(print)} {(100.0 * print.length).to_fixed(0)} cm")
      "There are {feet.size} kinds of print: {feet.sorted().join(", ")}."
    }
  }
}

fn species_of(print: Print) -> Text {
  print.foot?.species.title else panic("only clear prints are named")
}

fn stride_at(prints: [Print], print: Size) -> Stride {
  stride_from(prints, print) else panic("the tracker found this stride")
}

fn size_of(stride: Stride) -> Text {
  "{stride.length.to_fixed(1)} m, or {stride.foot_lengths().to_fixed(1)} foot lengths"
}

fn speed_at(prints: [Print], print: Size) -> Text {
  "{stride_at(prints, print).kilometers_an_hour().to_fixed(0)} km/h"
}

fn how_far(print: Print) -> Text { "{print.place().x.to_fixed(0)} m along the shelf" }
