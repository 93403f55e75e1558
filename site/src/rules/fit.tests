import random
import ./dig { Dig, last_number }
import ./notebook { Marks }
import ./overlap { Footstep }
import ./slab { Slab }
import ./taggings { cast_of, ghosts_of, mine, tagged_carelessly, tagged_rightly }

fn overlaps_of(slab: Slab, marks: Marks) -> List<Overlap> {
  overlap.find(slab.prints, ghosts_of(slab, marks))
}

// An overlap that's cleared if `upper` starts more than `lead` seconds after `lower`.
fn on(upper: Tag, lower: Tag, lead: F64) -> Overlap {
  Overlap {
    upper: Footstep { tag: upper, print: 1, after: 200.0 },
    lower: Footstep { tag: lower, print: 0, after: 200.0 + lead },
  }
}

test "with every print tagged rightly, some timing fits, on every shelf" {
  set_time_limit(120s)
  slab = Dig(each(1..=last_number)).slab
  overlaps = overlaps_of(slab, tagged_rightly(slab, cast_of(slab)))
  timing = earliest_fit(overlaps) else panic("none fits")
  expect judge(overlaps, timing) == :fits and suspects(overlaps).is_empty()
}

test "with two prints mixed up, no timing fits, and just their colors are named" {
  slab = Dig(1).slab
  pair: List<Size> = [0, 2]
  var marks = tagged_rightly(slab, if each(false, true) { pair } else { cast_of(slab) })
  (marks.tags[173], marks.tags[114]) = (:red, :yellow)
  overlaps = overlaps_of(slab, marks)
  expect judge(overlaps, mine([(:yellow, each(0, 30, 180))])) == :none_fits
  expect suspects(overlaps) == [:red, :yellow]
}

test "only whole seconds up to 3:00 count as timings" {
  expect judge([], mine([])) == :nothing_to_check
  expect judge([on(:blue, :red, 179.5)], mine([])) == :clashes
  expect judge([on(:blue, :red, 180.0)], mine([])) == :none_fits

  // Blue would have to come between 10.2 and 10.8 seconds after red, and then 10.2 and 11.1.
  expect judge([on(:blue, :red, 10.2), on(:red, :blue, -10.8)], mine([])) == :none_fits
  expect judge([on(:blue, :red, 10.2), on(:red, :blue, -11.1)], mine([])) == :clashes
}

test "a ring, a chain that's too long and two separate knots are each named in full" {
  bystander = [on(:white, :red, 5.0)].list()
  ring = [on(:blue, :red, 1.0), on(:green, :blue, 1.0), on(:red, :green, 1.0)].list()
  expect suspects(ring + bystander) == [:red, :blue, :green]
  chain = [on(:blue, :red, 100.0), on(:green, :blue, 100.0)].list()
  expect suspects(chain + bystander) == [:red, :blue, :green]
  knots = [on(:blue, :red, 1.0), on(:red, :blue, 1.0), on(:violet, :green, 190.0)].list()
  expect suspects(knots + bystander) == [:red, :blue, :green, :violet]
}

// The longest paths between colors, by Floyd and Warshall's method.
fn can_fit_by_paths(overlaps: [Overlap]) -> Bool {
  var waits = List.filled(36, -1_000_000)
  for it in overlaps {
    at = 6 * Int(it.lower.tag) + Int(it.upper.tag)
    waits[at] = max(waits[at], (it.lower.after - it.upper.after).floor().to_int_clamped() + 1)
  }

  for via in 0..6 {
    for at in 0..36 {
      waits[at] = max(waits[at], waits[at - at % 6 + via] + waits[6 * via + at % 6])
    }
  }

  waits.all(wait => wait <= 180) and Tag.all.all(tag => waits[7 * Int(tag)] <= 0)
}

test "careless tags get the verdict that another method gives, and the colors not named can fit" {
  set_time_limit(120s)
  var verdicts = List<Verdict>()
  for number in 1..=last_number {
    slab = Dig(number).slab
    var rng = random.new(number)
    for _ in 0..4 {
      overlaps = overlaps_of(slab, tagged_carelessly(slab, edit rng))
      (verdict, named) = (judge(overlaps, mine([])), suspects(overlaps))
      expect (verdict == :none_fits) == not can_fit_by_paths(overlaps)
      expect (verdict == :none_fits) == not can_fit_by_paths(among(overlaps, named))
      expect (verdict == :none_fits) == not named.is_empty()
      expect can_fit_by_paths(among(overlaps, Tag.all.filter(tag => not named.has(tag))))
      verdicts.push(verdict)
    }
  }

  expect Verdict.all.all(verdict => verdicts.has(verdict))
}
