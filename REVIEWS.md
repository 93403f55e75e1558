# Reviews

## 2027-01-08, at abe2b4e

Three bugs, all seen in Chromium on the page that `stet run` serves. Touch was Chromium's emulation,
and no real phone was tried. Prints are numbered by their position in the slab, from 0.

### Bugs, worst first

**1. Scrolling the timeline with a finger overwrites a start.**

- Input: a touch screen of 390 by 800, on shelf 1. Tag each animal rightly, in the order of the cast,
  so that red is the grown Spadebill and blue the half-grown one. Under "Mine", set red 0:46,
  blue 0:55, yellow 1:18, green 0:01, violet 0:50 and white 1:50. The page says "0 of 15 overlaps
  clash". Put a finger on blue's line, to the right of its bar, at about (233, 753), and swipe
  straight up by 120 pixels to scroll down to the clashes.
- Right answer: the page scrolls and no start changes, as happens when the same swipe begins on the
  bar. She has to scroll here to read the clashes, and the lines fill most of each row.
- What it did: the page scrolled, and blue's start jumped to 2:38, with "7 of 15 overlaps clash".
  From the left of the bar it jumped to 0:12, and the verdict didn't change. The new start is saved,
  and Undo doesn't take back a move, so the one that she had worked out is lost. It's the same with
  two ghosts, at 390 by 660.

**2. A double tap or a double click on "Mine" overwrites a start.**

- Input: a touch screen of 390 by 800, on shelf 1, before the true scene. The grown Spadebill is red
  and the half-grown one blue, with starts of 0:46 and 0:55 kept from earlier, and "Timing" is on
  "Borrowed". Open the replay, pause it, and tap the middle of "Mine" twice, 120 or 250 ms apart.
- Right answer: "Mine" is chosen, and the starts are as she left them. README.md says that choosing
  a timing changes no start.
- What it did: red's start became 2:12, and was saved. With a mouse in a window of that size, blue's
  became 1:50, though Stet logged that it had ignored the second press. With all six animals, by
  touch at 768 by 900 after the true scene, yellow's went from 1:18 to 0:36. It depends on the
  window: at 1140 by 800, and three other desktop sizes, nothing changed.

**3. Enter tags a print while the rock is scrolled out of the window.**

- Input: a window of 600 by 500, on shelf 1. Press N, which rings print 102. Turn the wheel over the
  tools to scroll to the foot of the page, so that none of the rock shows. Press Enter.
- Right answer: nothing is tagged, and the print is brought back. README.md said "You can't tag,
  measure or pick a print that's out of sight", and "Enter on a ringed print that's out of sight
  brings it back".
- What it did: it tagged 102 red, and left it off the screen. A second Enter took the tag off, again
  unseen. It's the same at 683 by 330, which is a small laptop's window at 200% zoom. Undo does take
  this one back.

### For the owner to decide

- **Should the report count hollows that are buried?** By the page's own search for a spot to mark,
  23 prints on 14 shelves have none that shows, such as 98 and 201 on shelf 1. With all else right,
  she's told "47 of its 48 prints". A click on 98's glowing outline tags the Mudthumper's print on
  top, which adds a stray. Only the keyboard is sure to reach them, so a visitor on a phone is left
  with a mistake.
- **Should a slow double tap on "Show me" be guarded?** README.md names this gap. At 390 by 660, with
  six lines in the report, yellow's "Show me" is where "Undo" comes up. Taps 600 ms apart took back
  her last tag, and there's no Redo. At 300 ms nothing changed.

### What else was tried, with no bug found

- On all sixty shelves: the tape between every pair of prints, from both ends, against the true steps
  and gaits; and the order of each animal's trail, with its hollows put in and left out.
- The ticket's slips: putting them right, Undo, "Rub out", a held Enter on "Show me", and nothing
  offered before the true scene. Ordinary double presses on "Show me" and "See it happen".
- Two tabs that rub out, undo and answer. Going Back to a page that the browser had kept, after
  tagging the same shelf elsewhere. Keys behind the field guide. Saved text that's cut short.
- The largest shelf, 45, with 268 prints in one color, and muddled among six. A tag took about 0.2 s.
- Planted slips, in a copy. `stet prove` refuses a save inside `review.show`. It accepts one in the
  handler of "Hide mistakes", and a new way to tag that skips the check that a print is in view.
