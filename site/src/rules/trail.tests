import random
import ./dig { Dig }
import ./samples { clear, hollow, track }
import ./slab { Slab }
import ./wording

// Each step as its side and how far along it is. One that was filled in is in lower case.
fn steps_of(prints: [Print], tagged: [Size]) -> Text {
  trail = follow(prints, tagged) else return "none"
  words = trail.steps.map(step => {
    letter = step.side.name.first_bytes(1)
    "{if step.print is none { letter } else { letter.upper_ascii() }}{step.pose.place.x.to_fixed(1)}"
  })

  words.join(" ")
}

test "prints are joined in walking order, however they were tagged" {
  expect steps_of(track([0.0, 1.0, 2.0]), [2, 0, 1]) == "L0.0 R1.0 L2.0"
}

test "missing steps are filled in, with the feet alternating" {
  prints = track([0.0, 1.0, 2.0, 3.0, 4.0, 5.0, 6.0])
  expect steps_of(prints, [0, 2]) == "L0.0 r1.0 L2.0"
  expect steps_of(prints, [0, 3, 4]) == "L0.0 r1.0 l2.0 R3.0 L4.0"
  expect steps_of([prints[0], prints[3], prints[4]], [0, 1, 2]) == "L0.0 r1.0 l2.0 R3.0 L4.0"
  expect steps_of(prints, [0, 1, 4, 5]) == "L0.0 R1.0 l2.0 r3.0 L4.0 R5.0"
}

test "a gap in a run is filled with running steps" {
  prints = track([0.0, 2.5, 5.0, 7.5, 10.0])
  expect steps_of(prints, [0, 1, 2, 4]) == "L0.0 R2.5 L5.0 r7.5 L10.0"
}

test "the two ends of a running stride have one step between them" {
  expect steps_of(track([0.0, 2.5, 5.0]), [0, 2]) == "L0.0 r2.5 L5.0"
}

test "the last step of a run isn't taken for three of the walk that follows" {
  expect steps_of(track([0.0, 2.5, 3.7, 4.9]), [0, 1, 2, 3]) == "L0.0 R2.5 L3.7 R4.9"
}

test "a hollow takes whichever foot is next" {
  expect steps_of([clear(0.0, :left), hollow(1.0, :right)], [0, 1]) == "L0.0 R1.0"
  expect steps_of([hollow(0.0, :right), clear(1.0, :left)], [0, 1]) == "R0.0 L1.0"
}

test "hollows alone make no trail" {
  expect steps_of([hollow(0.0, :left)], [0]) == "none"
  expect steps_of([], []) == "none"
}

test "a trail has each tagged print once, however they lie" (scatter: List<(u8, u8, u8, Side)>) {
  var prints = track([0.0])
  for (x, y, heading, side) in scatter {
    var print = clear(F64(x) / 5.0, side, lane: F64(y) / 32.0)
    print.pose.heading = F64(heading)
    prints.push(print)
  }

  tagged = List<Size>.filled_by(prints.size, i => i)
  trail = follow(prints, tagged) else panic("it has clear prints")
  expect trail.steps.filter_map(step => step.print).sorted() == tagged
}

test "the way in comes before the way out, though the turn between them isn't tagged" {
  slab = Dig(17).slab
  tagged: List<Size> = [96, 99, 105, 141]
  expect tagged.all(print => slab.footfall_of(print).animal == 1)
  expect follow(slab.prints, tagged)?.steps.filter_map(step => step.print) == tagged
}

test "a trail that strays onto another animal's track goes on along it" {
  followed = track(List.filled_by(20, i => 20.0 + F64(i)))
  other = track([23.5, 24.5], lane: 6.0, species: :sicklejaw)
  tagged: List<Size> = [0, 1, 2, 20, 21]
  expect follow(followed + other, tagged)?.steps.filter_map(step => step.print) == tagged
}

test "any of an animal's prints are joined in the order in which it made them" {
  set_time_limit(120s)
  number = each(1..=60)
  slab = Dig(number).slab
  var rng = random.new(number)
  for animal in 0..slab.scene.cast.size {
    own = slab.prints_of(animal)
    for count in 2..=own.size {
      start = rng.below(own.size - count + 1)
      for tagged in [rng.sample(own, count), own[start..start + count].list()] {
        trail = follow(slab.prints, tagged) else {
          expect tagged.all(print => slab.prints[print].foot is none)
          continue
        }

        times = trail.steps.filter_map(step => step.print).map(it => slab.footfall_of(it).time)
        expect times.size == count and times == times.sorted()
      }
    }
  }
}

test "all of an animal's prints give its true order, and nearly its true number of steps" {
  set_time_limit(120s)
  slab = Dig(each(1..=60)).slab
  for animal in 0..slab.scene.cast.size {
    own = slab.prints_of(animal)
    trail = follow(slab.prints, own.reversed()) else panic("it has clear prints")
    expect trail.steps.filter_map(step => step.print) == own
    true_count = slab.footfall_of(own[own.size - 1]).step - slab.footfall_of(own[0]).step + 1

    // Steps that turned on the spot cover no ground, so nothing shows how many of them are lost.
    lost_turning = slab.scene.mud.track_of(animal).count(footfall => {
      is_turning = slab.scene.doing_on_step(animal, footfall.step) == :turning
      is_turning and slab.print_of(animal, footfall.step) is none
    })

    expect true_count - lost_turning - 4 <= trail.steps.size <= true_count + 4
  }
}

// The prints of an animal's next steps, for as long as the tape reads each stride among them.
fn measurable_from(slab: Slab, first: Size) -> List<Size> {
  start = slab.footfall_of(first)
  var found: List<Size> = [first]
  while slab.print_of(start.animal, start.step + found.size) is some(next) {
    is_read =
      found.size < 2 or tape.read_tape(slab.prints, found[found.size - 2], next) is :stride(_)
    if not is_read { break }
    found.push(next)
  }

  found
}

test "where the tape reads every stride, a trail has the true steps however few are tagged" {
  set_time_limit(120s)
  slab = Dig(each(1..=60)).slab
  for first in 0..slab.prints.size {
    own = measurable_from(slab, first)
    if own.size < 3 { continue }
    for tagged in [own, [first, own[2]], [first, own[own.size - 1]]] {
      trail = follow(slab.prints, tagged) else panic("it has clear prints")
      for taken, step in trail.steps { expect step.print is none or step.print == own.get(taken) }
    }
  }
}

// A few prints from a stretch of one animal's track, at times with another animal's among them.
fn draw_tags(slab: Slab, edit rng: random.Rng) -> List<Size> {
  own = slab.prints_of(rng.below(slab.scene.cast.size))
  size = 2 + rng.below(if rng.chance(0.9) { 8 } else { own.size - 1 })
  start = rng.below(own.size - size + 1)
  var tagged = rng.sample(own[start..start + size], 2 + rng.below(size - 1))
  if rng.chance(0.3) {
    near = slab.prints[own[start + size / 2]].place()
    others = List<Size>.filled_by(slab.prints.size, index => index).filter(it => not own.has(it))
    tagged.push(others.sorted_by(it => slab.prints[it].place().distance_to(near))[rng.below(3)])
  }

  tagged.sorted()
}

test "filled-in steps are given as fact just where the tape reads them all, and are then true" {
  set_time_limit(120s)
  number = each(1..=60)
  slab = Dig(number).slab
  var rng = random.new(number), facts = 0, guesses = 0
  for _ in 0..400 {
    tagged = draw_tags(slab, edit rng)
    trail = follow(slab.prints, tagged) else continue
    said = wording.summary(slab.prints, trail)
    filled_in = trail.steps.size - tagged.size
    measurable = measurable_from(slab, tagged[0])
    if filled_in == 0 {
      expect not said.contains("step")
    } else if tagged.all(print => measurable.has(print)) and measurable.size > 2 {
      (first, last) = (slab.footfall_of(tagged[0]), slab.footfall_of(tagged[tagged.size - 1]))
      untagged = last.step - first.step + 1 - tagged.size
      expect said.ends_with("for {untagged.with_noun("more step", "more steps")}, shown dotted.")
      facts += 1
    } else {
      expect said.contains("for about {filled_in} more step")
      expect said.ends_with("The rock doesn’t settle how many.")
      guesses += 1
    }
  }

  expect facts > 10 and guesses > 10
}
