// The keyboard's way to do what the pointer does on the rock.
import widgets/shortcuts { Command }
import ../rules/notebook { Tag }
import ./field
import ./hand
import ./room
import ./viewport

pub type Action = next_print | previous_print | tag | next_chalk | measure | let_go | undo

pub const commands: List<Command<Action>> = [
  Command { id: :next_print, label: "Ring the next print", keys: "n" },
  Command { id: :previous_print, label: "Ring the previous print", keys: "p" },
  Command { id: :tag, label: "Tag", keys: "t" },
  Command { id: :next_chalk, label: "Take the next color", keys: "c" },
  Command { id: :measure, label: "Measure", keys: "m" },
  Command { id: :let_go, label: "Drop what’s half done", keys: "escape" },
  Command { id: :undo, label: "Undo", keys: "mod+z" },
]

var listener = shortcuts.Listener()

pub fn press(event: KeyEvent) {
  if room.current != :rock { return }
  chosen = @listener.press(event, commands) else return
  match chosen {
    :next_print => step_along(1)
    :previous_print => step_along(-1)
    :tag => hand.choose_tool(:tag)
    :next_chalk => hand.choose_chalk(Tag.all[(Int(hand.chalk) + 1) % Tag.all.size])
    :measure => hand.choose_tool(:measure)
    :let_go => hand.let_go()
    :undo => hand.undo()
  }
}

// Moves the ring on by one print. If it was out of view, it starts again from the middle.
fn step_along(way: Int) {
  order = List<Size>.filled_by(field.prints.size, i => i).sorted_by(i => field.prints[i].place().x)
  ringed =
    order.find_where(i => hand.inspected == i and viewport.frame.shows(field.prints[i].place()))
  middle = order.partition_point(i => field.prints[i].place().x < viewport.frame.center.x)
  print = order[(ringed.map(at => at + way) else middle).clamp(0, order.size - 1)]

  hand.inspect(print)
  viewport.slide_unless_in_picture(field.prints[print].place())
  Window.focus("rock")
}
