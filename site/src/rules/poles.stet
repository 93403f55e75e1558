// The visitor isn't told which print a question means. She sees only where its poles stand.
import math { tau }
import ./plane { Point }
import ./print { Print, topmost }
import ./question { Question }

// How far from a pole other prints are looked for, in meters. A pixel is about 2 cm before the
// picture is zoomed in. A "?" needs more, so as to be off the rim of mud round a print.
const room_on_print = 0.02
const room_on_rock = 0.05

const compass: List<Point> = List.filled_by(8, i => Point(1.0, 0.0).turned(tau * F64(i) / 8.0))

// Whether the print that's meant shows under a pole, and no other shows round it. `meant` is none
// for a pole that should be on bare rock.
pub fn is_plain(prints: [Print], pole: Point, meant: Size?) -> Bool {
  room = if meant is none { room_on_rock } else { room_on_print }
  topmost(prints, pole) == meant and compass.all(way => {
    seen = topmost(prints, pole + way * room)
    seen is none or seen == meant
  })
}

pub fn are_plain(prints: [Print], question: Question) -> Bool {
  claim if result { show_what_is_meant(prints, question) }

  flags = question.flags()
  for index, (_, pole) in question.markers(prints) {
    if not is_plain(prints, pole, flags.get(index)) { return false }
  }

  true
}

// The print on top under each lettered pole is the one that's meant, and none lies under a "?".
pub spec fn show_what_is_meant(prints: [Print], question: Question) -> Bool {
  markers = question.markers(prints)
  match question {
    :gait(a) | :drink(a) | :bolt(a) => markers.size == 1 and stands_on(prints, markers[0], "A", a)
    :order(a, b) | :faster(a, b) => markers.size == 2
      and stands_on(prints, markers[0], "A", a)
      and stands_on(prints, markers[1], "B", b)
    :lost_foot(a, place) => markers.size == 2
      and stands_on(prints, markers[0], "A", a)
      and markers[1].0 == "?"
      and identical(markers[1].1, place)
      and every print in prints { not print.covers(place) }
    :headcount => markers.is_empty()
  }
}

spec fn stands_on(prints: [Print], marker: (Text, Point), letter: Str, print: Size) -> Bool {
  marker.0 == letter and topmost(prints, marker.1) == print
}
