import widgets/tabs
import ./state/asking
import ./state/hand
import ./state/keys
import ./state/notes
import ./state/presses
import ./state/review
import ./state/room
import ./state/sight
import ./views/kit { Kit }
import ./views/legend { Legend }
import ./views/lens { Lens }
import ./views/masthead { Masthead }
import ./views/overview { Overview }
import ./views/questions { Questions }
import ./views/replay { Replay }
import ./views/rock { Rock }

// Nothing is saved but by these, each of which calls a method that's proved to keep first answers.
claim never uses Storage.set except [
  notes.record_guess,
  notes.see_truth,
  notes.save_marks,
  notes.choose_timing,
  notes.set_start,
]

// Every answer comes from a first click on a button, and none from touching the rock.
claim before notes.record_guess(_, _) { presses.is_first_click returned true }

// A pointed answer is the print that she picked, and it's on the screen as she confirms it.
claim before notes.record_guess(_, guess) {
  if guess is :print(print) {
    hand.pick returned some(print) and sight.can_see_middle_of(print) returned true
  }
}

// She never tags, measures or picks a print that she can't see.
claim before hand.touch(print) { sight.can_see_part_of(print) returned true }
claim before hand.sweep_over(print) { sight.can_see_part_of(print) returned true }

task begin { asking.open(0) }

view Page() {
  <main class="dig dark" on.mount={presses.guard_page()} on.keydown={keys.press(event)}>
    <Masthead/>
    <tabs.Panel id="rooms" class="room">
      match room.current {
        :rock => <Study/>
        :replay => <Replay/>
      }
    </tabs.Panel>
  </main>
}

view Study() {
  if review.shown is some(tag) { <Legend tag={tag}/> }
  <Rock/>
  <Overview/>
  <div class="desk"><Kit/><Lens/><Questions/></div>
}
