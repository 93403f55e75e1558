// The visitor isn't told which print a question means. She sees only where its poles stand.
import math { tau }
import ./outline { encloses }
import ./plane { Point }
import ./print { Print, topmost }
import ./question { Question }

// How far from a pole other prints are looked for, in meters. A pixel is about 2 cm before the
// picture is zoomed in. A "?" needs more, so as to be off the rim of mud round a print.
const room_on_print = 0.02
const room_on_rock = 0.05
const room_for_mark = 0.07

const compass: List<Point> = List.filled_by(8, i => Point(1.0, 0.0).turned(tau * F64(i) / 8.0))

// A grid over a print of length 1, from its middle out.
const outward: List<Point> = List
  .filled_by(21 * 21, i => Point(F64(i % 21 - 10), F64(i / 21 - 10)) / 20.0)
  .sorted_by(offset => offset.length())

// Whether the print that's meant shows under a pole, and no other shows round it. `meant` is none
// for a pole that should be on bare rock.
pub fn is_plain(prints: [Print], pole: Point, meant: Size?) -> Bool {
  room = if meant is none { room_on_rock } else { room_on_print }
  topmost(prints, pole) == meant and compass.all(way => {
    seen = topmost(prints, pole + way * room)
    seen is none or seen == meant
  })
}

// Where to put a mark that means this print, so that a click on the mark gets it. That's its
// middle, unless a later print is near there and some other part shows.
pub fn spot_on(prints: [Print], index: Size) -> Point {
  print = prints[index]
  near = prints[index + 1..].filter(it => it.is_near(print))
  (own, later) = (print.edge(), near.map(it => it.edge()))
  if later.is_empty() { return print.place() }

  corners = own + later.flat_map(edge => edge)
  var best = print.place(), most_room = 0.0
  for offset in outward {
    spot = print.place() + offset * print.length
    if not encloses(own, spot) or later.any(edge => encloses(edge, spot)) { continue }
    room = corners.map(corner => corner.distance_to(spot)).min() else panic("an edge has corners")
    if room >= room_for_mark { return spot }
    if room > most_room { (best, most_room) = (spot, room) }
  }

  best
}

pub fn are_plain(prints: [Print], question: Question) -> Bool {
  claim if result { show_what_is_meant(prints, question) }

  flags = question.flags()
  for index, (_, pole) in question.markers(prints) {
    if not is_plain(prints, pole, flags.get(index)) { return false }
  }

  true
}

// The print on top under each lettered pole is the one that's meant, and none lies under a "?".
pub spec fn show_what_is_meant(prints: [Print], question: Question) -> Bool {
  markers = question.markers(prints)
  match question {
    :gait(a) | :drink(a) | :bolt(a) => markers.size == 1 and stands_on(prints, markers[0], "A", a)
    :order(a, b) | :faster(a, b) => markers.size == 2
      and stands_on(prints, markers[0], "A", a)
      and stands_on(prints, markers[1], "B", b)
    :lost_foot(a, place) => markers.size == 2
      and stands_on(prints, markers[0], "A", a)
      and markers[1].0 == "?"
      and identical(markers[1].1, place)
      and every print in prints { not print.covers(place) }
    :headcount => markers.is_empty()
  }
}

spec fn stands_on(prints: [Print], marker: (Text, Point), letter: Str, print: Size) -> Bool {
  marker.0 == letter and topmost(prints, marker.1) == print
}
