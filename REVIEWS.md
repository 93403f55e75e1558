# Reviews

These describe the page as it was. Bugs 1, 2, 3, 5 and 6 have since been fixed, and the report no
longer counts buried hollows. The other findings are under "Limits" in README.md.

## 2027-01-08, at abe2b4e

Three bugs, all seen in Chromium on the page that `stet run` serves. Touch was Chromium's emulation,
and no real phone was tried. Prints are numbered by their position in the slab, from 0.

### Bugs, worst first

**1. Scrolling the timeline with a finger overwrites a start.**

- Input: a touch screen of 390 by 800, on shelf 1. Tag each animal rightly, in the order of the cast,
  so that red is the grown Spadebill and blue the half-grown one. Under "Mine", set red 0:46,
  blue 0:55, yellow 1:18, green 0:01, violet 0:50 and white 1:50. The page says "0 of 15 overlaps
  clash". Put a finger on blue's line, to the right of its bar, at about (233, 753), and swipe
  straight up by 120 pixels to scroll down to the clashes.
- Right answer: the page scrolls and no start changes, as happens when the same swipe begins on the
  bar. She has to scroll here to read the clashes, and the lines fill most of each row.
- What it did: the page scrolled, and blue's start jumped to 2:38, with "7 of 15 overlaps clash".
  From the left of the bar it jumped to 0:12, and the verdict didn't change. The new start is saved,
  and Undo doesn't take back a move, so the one that she had worked out is lost. It's the same with
  two ghosts, at 390 by 660.

**2. A double tap or a double click on "Mine" overwrites a start.**

- Input: a touch screen of 390 by 800, on shelf 1, before the true scene. The grown Spadebill is red
  and the half-grown one blue, with starts of 0:46 and 0:55 kept from earlier, and "Timing" is on
  "Borrowed". Open the replay, pause it, and tap the middle of "Mine" twice, 120 or 250 ms apart.
- Right answer: "Mine" is chosen, and the starts are as she left them. README.md says that choosing
  a timing changes no start.
- What it did: red's start became 2:12, and was saved. With a mouse in a window of that size, blue's
  became 1:50, though Stet logged that it had ignored the second press. With all six animals, by
  touch at 768 by 900 after the true scene, yellow's went from 1:18 to 0:36. It depends on the
  window: at 1140 by 800, and three other desktop sizes, nothing changed.

**3. Enter tags a print while the rock is scrolled out of the window.**

- Input: a window of 600 by 500, on shelf 1. Press N, which rings print 102. Turn the wheel over the
  tools to scroll to the foot of the page, so that none of the rock shows. Press Enter.
- Right answer: nothing is tagged, and the print is brought back. README.md said "You can't tag,
  measure or pick a print that's out of sight", and "Enter on a ringed print that's out of sight
  brings it back".
- What it did: it tagged 102 red, and left it off the screen. A second Enter took the tag off, again
  unseen. It's the same at 683 by 330, which is a small laptop's window at 200% zoom. Undo does take
  this one back.

### For the owner to decide

- **Should the report count hollows that are buried?** By the page's own search for a spot to mark,
  23 prints on 14 shelves have none that shows, such as 98 and 201 on shelf 1. With all else right,
  she's told "47 of its 48 prints". A click on 98's glowing outline tags the Mudthumper's print on
  top, which adds a stray. Only the keyboard is sure to reach them, so a visitor on a phone is left
  with a mistake.
- **Should a slow double tap on "Show me" be guarded?** README.md names this gap. At 390 by 660, with
  six lines in the report, yellow's "Show me" is where "Undo" comes up. Taps 600 ms apart took back
  her last tag, and there's no Redo. At 300 ms nothing changed.

### What else was tried, with no bug found

- On all sixty shelves: the tape between every pair of prints, from both ends, against the true steps
  and gaits; and the order of each animal's trail, with its hollows put in and left out.
- The ticket's slips: putting them right, Undo, "Rub out", a held Enter on "Show me", and nothing
  offered before the true scene. Ordinary double presses on "Show me" and "See it happen".
- Two tabs that rub out, undo and answer. Going Back to a page that the browser had kept, after
  tagging the same shelf elsewhere. Keys behind the field guide. Saved text that's cut short.
- The largest shelf, 45, with 268 prints in one color, and muddled among six. A tag took about 0.2 s.
- Planted slips, in a copy. `stet prove` refuses a save inside `review.show`. It accepts one in the
  handler of "Hide mistakes", and a new way to tag that skips the check that a print is in view.

## 2027-01-08, a second look, at 98c7d35

Four more bugs, none of which loses work for good. All were seen in Chromium on the page that
`stet run` serves, and touch was again its emulation. The code hasn't changed since the review above,
and its three bugs weren't tried again.

### Bugs, worst first

**4. A flag, or a tape's label, hides the missed print that "Show me" goes to.**

- Input: a window of 1140 by 800, on shelf 25, with question 1 open. All of the half-grown Spadebill's
  prints are red except 92, a clear one at about 43 meters. Show the true scene, and press "Show me".
- Right answer: 92 glows on the rock. TICKET.md says that each missed print glows, "so that its shape
  stands out in a crowd". One that's behind a flag is just the kind that she'd miss.
- What it did: the print is wholly behind flag A's cloth, and no pixel of the rock has the glow's
  color. She sees a ring round the flag. The lens and the strip do glow, and zooming in uncovers it.
- It's the same on a touch screen of 390 by 800, on shelf 38, with the Reedrunner's print 30.
- It's the same under a tape. On shelf 1 at 1140 by 800, measure from 149 to 156, and make all of the
  half-grown Spadebill's prints red except 124. That one stays behind "2.4 m, walking" until she lifts
  the tapes.

**5. A double press that closes the field guide tags the print behind it.**

- Input: a window of 1140 by 800, on shelf 1 as it opens, with the Mudthumper's prints white and red
  chalk in hand. Open the field guide, and double-click beside it at (1063, 377), 150 ms apart.
- Right answer: the guide closes and no tag changes, as with one click there, and as with a double
  press on "Show me", "Hide mistakes" or "See it on the rock".
- What it did: the guide closed, and print 228 went from white to red, which was saved. Undo takes it
  back, if she notices.
- "Close" does it too. At 1920 by 1000, on shelf 2 with question 2 open, a double click on its middle
  tagged print 64. So did a double tap at (113, 349) on a touch screen of 1024 by 768, to shelf 1's 236.

**6. On a phone that's on its side, or has been turned, the view misses the prints it should go to.**

- Input: a touch screen of 667 by 375, on shelf 10. Open question 3, press "Point to the place", pick
  print 58, and press "Answer with this print".
- Right answer: the ringed prints that settle it, 56 and 58 at about 5 meters, are in the rock's
  picture, as they are at 360 by 640.
- What it did: it said "Right", and the picture ran from 7 to 32 meters, with no ring and no flag in it.
  Question 3 does the same on shelves 13, 19, 23, 40, 44 and 52.
- Another input: a touch screen of 844 by 390, on shelf 1, with each animal tagged rightly in the order
  of the cast, and every start at 0:00 under "Mine". Open the replay, turn the phone to 390 by 844,
  choose "7 m: white on green", and press "See it on the rock".
- Right answer: the clash is in the picture. README.md says that the button "takes you there".
- What it did: the picture ran from 10 to 20 meters. A second try, with no turn between, was right.

**7. With every tag right, a trail puts the wrong foot on a hollow.**

- Input: shelf 23, with all 26 of the Sicklejaw's prints red. Show the true scene, and stop the clock
  at 1:21. Its first three prints are the hollows 115, 116 and 117, from 55 to 52.5 meters.
- Right answer: left, right and left, and then a filled-in right before the clear left print 119.
  README.md says it's proved that trails "never put the wrong foot on a print", and it counts hollows
  as prints elsewhere.
- What it did: the ghost lit up right, left and right, and crossed the 2.5 meters to 119 in one step.
  By `stet eval`, 67 hollows on 32 shelves get the wrong foot when each animal is tagged in full. No
  clear print does. If a hollow's foot is meant to be a guess, it's README.md that's wrong.

### For the owner to decide

- **Should a caption stay long enough to be read?** On shelf 32, "The Spadebills meet." shows for one
  frame, even at 1×, and so does a drink on shelves 16 and 18. At the usual 2×, 39 captions on 30
  shelves get less than a quarter of a second. "Next event" did stop at each of shelf 32's.
- **May a perfect reconstruction clash?** README.md names this gap. On shelf 33, with every print
  tagged rightly and each start set to its ▼ (0:57, 1:06, 1:28 and 0:04), the page says "1 of 6
  overlaps clashes", at 22 meters. It's the only shelf that does.
- **Should it work in a high-contrast theme?** With forced colors on, the five chalks that aren't in
  her hand all look alike, and the timeline's bars, lines and knobs can't be seen at all.

### What else was tried, with no bug found

- Every question of all sixty shelves, answered on the page by mouse at 1366 by 650, and by touch at
  360 by 640 and 667 by 375. Each right answer scored, the first flag was in view, and the tape agreed
  with each "walking or running".
- Every pair of one animal's prints on every shelf, as a trail. The order was always true, and so was
  each number of steps that's given as fact. Every caption of every shelf, for who and where.
- Storage that's full, or refused: the page says that it couldn't save, and goes on working. All sixty
  notebooks filled with tags and tapes, after which a tag took 0.32 s, against 0.27 s with one.
- Undo by key after "Rub out", after a drag that changed nothing, and after a visit to the replay. A
  held Enter on an answer, a two-finger tap, the wheel after zooming in and out, and a start moved by
  its bar, its keys and its buttons in turn.
- `stet release`, which passes. Bugs 4 and 6, and bug 5 by "Close" and by touch, are the same in it.
