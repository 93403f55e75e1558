import codec
import json
import sha256 { sha256 }
import ./dig { Dig, DigNumber, last_number }
import ./plane { Point }
import ./question { Question }
import ./slab { Slab }

const records = embed "editions/"

// The lines about one shelf, in the record of an edition.
fn recorded(key: Str, number: DigNumber) -> List<Text> {
  (_, bytes) = records.first_where(((name, _)) => name == "{key}.txt")
    else panic("editions/{key}.txt is missing")
  bytes.utf8_lossy().lines().filter(line => line.starts_with("{number} ")).map(line => "{line}")
}

// To record a new edition:
//   stet eval -v edition.stet 'new_record()' | sed -n 's/^    \([0-9]\)/\1/p' > editions/KEY.txt
pub fn new_record() -> Text {
  List.filled_by(last_number, index => describe(index + 1).join("\n")).join("\n")
}

// A line for the rock, and then one for each question.
fn describe(number: DigNumber) -> List<Text> {
  dig = Dig(number)
  var lines: List<Text> = ["{number} has {dig.slab.prints.size} prints, {fingerprint(dig.slab)}"]
  for puzzle in dig.puzzles {
    asked = "{kind_of(puzzle.question)} {json.encode(puzzle.question.flags())}"
    answer = json.encode(puzzle.finding.answer).replace(`{`, "").replace(`}`, "").replace(`"`, "")
    lines.push("{number} {asked} => {answer} by {json.encode(puzzle.finding.evidence)}")
  }

  lines
}

fn kind_of(question: Question) -> Text {
  match question {
    :gait(_) => "gait"
    :lost_foot(_, place) => "lost_foot at {spelled(place)}"
    :drink(_) => "drink"
    :order(_, _) => "order"
    :bolt(_) => "bolt"
    :faster(_, _) => "faster"
    :headcount => "headcount"
  }
}

// Covers each print's position in the list, how it looks to the millimeter, and who made it when.
fn fingerprint(slab: Slab) -> Text {
  var text = ""
  for index, print in slab.prints {
    foot = print.foot.map(it => "{it.species.name} {it.side.name}") else "hollow"
    footfall = slab.footfall_of(index)
    text.add("{spelled(print.place())} {print.pose.heading.to_fixed(3)} {print.length.to_fixed(3)}")
    text.add(" {foot} {footfall.animal} {footfall.step} {footfall.time.to_fixed(3)}\n")
  }

  for pool in slab.pools {
    text.add("{spelled(pool.center)} {pool.radius.to_fixed(3)}\n")
  }

  codec.hex(sha256(text)[..8])
}

fn spelled(place: Point) -> Text { "{place.x.to_fixed(3)},{place.y.to_fixed(3)}" }

// If this fails, saved notebooks would point at the wrong prints or questions. Leave the record as
// it is, and either take the change back or start a new edition.
test "no shelf changes while the storage key stays the same" {
  set_time_limit(120s)
  number = each(1..=last_number)
  expect describe(number) == recorded(storage_key, number)
}

// A question is the same if its flag has only moved, so that the same prints give the same answer.
fn without_flags(line: Str) -> Text { "{line.cut('[').0}{line.cut(']').1 else ""}" }

test "the earlier edition has the same prints, and differs just in the questions that are listed" {
  var different = List<(Int, Size)>()
  for number in 1..=last_number {
    (earlier, now) = (recorded(earlier_key, number), recorded(storage_key, number))
    expect earlier[0] == now[0] and earlier.size == now.size
    for position, line in now[1..] {
      if without_flags(line) != without_flags(earlier[position + 1]) {
        different.push((number, position))
      }
    }
  }

  expect different == replaced_questions
}
