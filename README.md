# Tracks in the Riverbed

Low water has uncovered a long shelf of dinosaur tracks. The page acts out an afternoon in which
invented animals drink, wander, meet and flee, keeps only their footprints, and wears some of those
away. You work out what happened.

It's written in Stet, whose pages are experimental, and has been tried only in Chromium.

    stet run --watch    # serves it at http://127.0.0.1:8080
    stet test           # needs Node 22.15 or later, and Chromium, and takes some minutes
    stet prove

## How to use it

- **Move** by dragging bare rock or the strip below it. The hand lens shows the print you point at.
- **Tag** each animal's prints in its own color, by clicking them or dragging along a track.
  "Rub out" doesn't ask first, and Undo can't bring the color back after a reload, a change of shelf,
  or another tab's marks on the same shelf.
- **Measure** from a print to the next of the same foot. More than 8 foot lengths is a run, and the
  speed comes from Alexander's formula for dinosaur tracks.
- **Answer** the shelf's seven or eight questions. Your first answer stands, and then the prints
  that settle it are ringed. To answer with a place, pick one of the flagged animal's own prints
  there, and press "Answer with this print". A pick is never saved.
- **Watch the afternoon.** Each color walks as a ghost, beside the true scene once you ask for it.
  A ghost's path and pace come from your tags, and from the strides between them. Rock has no clock,
  so it borrows its pauses from the true scene, and its start too until you set "Timing" to "Mine".
- **Time it yourself** under "Mine". Each ghost has a row, where you set its first step in whole
  seconds from 0:00 to 3:00, by its bar, a click or a tap on its line, the arrow keys, or − and +.
  A finger that swipes up or down there only scrolls. The pauses are still borrowed.
  Once the true scene is shown, the row marks the borrowed start too, and you aren't scored on it.
  Undo doesn't take back a move. Changing "Timing" winds the clock back to the first ghost, since a
  borrowed time on it would give a start away.
- **Let the rock check your timing.** An overlap is two clear prints, in two colors that have ghosts,
  where one covers enough of the other to settle "Which came by first". It clashes unless the ghost
  of the print underneath steps there strictly first. Choose a clash to see that moment. It's ringed
  until it's cleared, and "See it on the rock" takes you there. A clash can come from guessed steps,
  and not only from a wrong start or tag, since the dotted steps set a ghost's pace. Many timings
  fit, so none is called right. If none does, the page names the colors of each group that can't be
  timed, and that could be without any one of its members.
- **Follow** one color, or "The story", which is the animal in the caption. "Next event" chooses that
  too, and an entrance's caption waits until its animal is on the shelf. "Automatic" follows a ghost
  whenever one is about, and stands in while your choice isn't. The choice isn't saved.
- **See your mistakes** once the true scene is shown. A line of the report that has a missed print or
  a stray has "Show me", which opens the rock with Tag and that chalk, at the mistake that's nearest
  the 0 m end. A print that you missed glows, in the lens too, a stray has a cross, and the strip
  shows both. The marks keep up with the report as you work with any chalk. So they go while the
  color has no ghost, and come back with it, and they change animals if the ghost does. They last
  until "Hide mistakes", or until you leave the rock or the shelf, and aren't saved.
  A glowing print has any chalk that you gave it round its rim. Later prints still lie on top, so
  its outline is drawn across them, and a cross goes on the part of a stray that shows.
- **Buried hollows don't count.** Every clear print shows a patch 4 cm across to point at, and a
  hollow that doesn't is buried. The report leaves an animal's buried hollows out of both of its
  numbers, tagged or not, so they're never missed and never glow. One that's in another animal's
  color is still a stray there. Their tags stay, and the ghosts still step on them. A click may not
  reach one, so to change its tag, ring it with N or P and press Enter, or rub out its color.

There are sixty shelves, at addresses such as `?shelf=12`. They vary one plot, in its cast, its
paths and its wear. Your work on each is kept in the browser. The field guide lists the keys.

## The rules, and how they're kept

One gap is common to all of these. Most proofs are about the functions that work things out or
change a notebook. Which of them a press or a gesture calls, and what it hands them, is only tested,
except where a rule says otherwise. So are the scene, the ghosts' pace, all wording and all that's
drawn. The known limits are listed after the rules.

### The rock

**Each print belongs to one foot of one animal.** It's proved that every print comes from just one
footfall, that no footfall leaves two, and that a print lies where that foot fell and never shows
the wrong side or species. That shape and size tell the animals apart is tested on all sixty
shelves.

**Left and right alternate, even where prints are missing.** It's proved that two clear prints of
one animal show the same foot just when they're an even number of steps apart, with no step left out
of the count. It's also proved that your own trails alternate whatever you tag, and never put the
wrong foot on a clear print. It's only tested that a trail takes in every tagged print, and that one
animal's prints come in their true order. The order of a trail that mixes animals is an estimate.

**A number of filled-in steps is the true one, unless the page says "about".** This is only tested,
on 400 random choices of tags for each shelf. The page gives the number as fact only when the tape
reads every stride of the trail, and every tagged print is one of those steps. Where prints are lost
or worn, the number and the ghost's timing can be well out.

**Later prints overlie earlier ones.** It's proved that the print on top at any point was made no
earlier than any other there, and that pointing there finds it. That's proved of the prints'
outlines, and not of the pixels. On every shelf, a test reads the pixels of the overlap that settles
who came first, on the rock and in the lens, with and without chalk.

**The tape gives a speed only for a real stride.** It's proved to give none between prints that
differ in side or shape, or by a tenth in size. The rest is tested, for every pair of prints on
every shelf.

### The questions

**Only questions that the prints can answer are asked.** Each question is checked as the shelf is
made, by a tracker: code that knows only the surviving prints and the old shoreline. It's proved
that a question is kept only if:

- the print on top under each flag's pole is the one that the tracker was given;
- no print lies under the "?" for a missing one;
- the tracker finds an answer, and the same answer is read from the true scene.

It's only tested that the tracker reasons soundly, that the true scene is read rightly, that no
other print crowds a pole, and that every shelf has questions at all.

The tracker reads a clear print whole, even if it's partly covered, and so does the lens's caption.
It's tested on every shelf that each clear print shows a patch 4 cm across to point at, and that the
prints that an answer rests on can be clicked in a window of 1140 by 800. A smaller window may need
zooming in.

**Only a right answer scores.** It's proved that the tracker's answer counts as right, and that no
other does, except that a place can be answered with another of the prints that settle it.

**Your first answer stands.** It's proved that an answer is recorded if its question has none, that
it answers no other question, and that no change to a notebook alters or removes one. The compiler
checks that the page saves by just five functions. That they keep your answer through a reload, Undo
and a second tab is only tested. Saves have no lock, so two tabs that save within some 50
milliseconds of each other can lose a change, even on different shelves.

**A double click doesn't answer the next question.** It's proved that the page records an answer
only after checking that its click was a first one. The check itself is only tested, by mouse and
finger.

**A pointed answer is the print that you picked, confirmed while you can see it.** It's proved that
the page records a print only if it's your pick, and only after checking that its middle is on the
screen with nothing in front of it. The check itself is only tested. Tests also show that the pick
is the last print you touched, that picking saves nothing, and that the pick is dropped when
pointing ends, even by an answer from another tab. The button brings back a pick that's out of
sight. While you point, the rock stays in the window as the page scrolls, and shrinks if the window
is very low.

### Slips

**Scrolling the page never changes a tag, a tape, an answer or a start.** This is only tested, by
swipes from all over the controls. A finger that goes more than 8 pixels sideways on a line is
dragging, so if it then scrolls after all, the start moves for a moment and is put back. On the rock
and the strip, a finger never scrolls the page.

**Nor does the second half of a double press on a control that then moves or goes.** For half a
second, the page drops a press in the same place, whatever has come up there. After a choice under
"Follow" it drops one anywhere else, since it isn't told where the list was pressed. Quick presses on
a button that stays put all count. This is only tested, by mouse and finger, on a tour of the
buttons in five windows.

### Your tags

**You can't tag, measure or pick a print that's out of sight.** That's one that you've panned away
from, that's scrolled out of the window, or that's behind the zoom buttons or the welcome. Enter on a
ringed print that's out of sight changes nothing, and brings it back. It's proved that the two
functions that act on a print run only after a check that some of it is on the screen. It's only
tested that the check is right, that every gesture goes through them, and that Enter brings the print
back. What's painted on the rock doesn't put a print out of sight, so Enter reaches a buried hollow.

**A drag or an answer never changes a tag that's there.** It's proved that dragging chalk along a
track tags only prints that had no tag, and that recording an answer or a look at the true scene
changes no tag or tape.

**Saved work keeps its meaning.** It's tested that no shelf has changed since its edition was
recorded. It's proved that work from the earlier edition keeps every tag, tape and answer, but for
answers to the questions that are listed as replaced. That list of seven is only tested.

**The view shows the prints that it's sent to.** A question, an answer, a clash or "Show me" sends it,
and it keeps them in the picture as the rock changes size, until you move it. If they don't all fit,
it shows the first. This is only tested.

### The replay

**Whoever you follow is in the picture while it's on the shelf.** It's proved that the choices are
"Automatic", just the colors that have ghosts, and "The story" just when the true scene is shown.
It's also proved that following a color aims the camera right at its ghost, whenever that's about.
That "The story" shows an animal that its caption names is only tested, on all sixty shelves.

**The clashes are the ones that you watch.** It's proved that an overlap is a clash just when, in
the replay as you've timed it, the ghost of the print underneath doesn't step there first. It's only
tested which prints overlap enough to count, that a ghost steps on every print of its color, the
order of the list, and the moment that a chosen clash shows.

**"No timing fits" is said just when none does.** It's proved that this is the verdict just when no
starts in whole seconds from 0:00 to 3:00 would be free of clashes, and that your timing "fits" just
when there are overlaps and none clashes. It's only tested which colors the page then names, and
that some timing fits on every shelf when all prints are tagged rightly.

**Setting a timing never changes a tag, a tape or an answer.** That's proved of the notebook. It's
also proved that saving one start changes no other, and that saving a choice of timing, a tag, a
tape or an answer changes none. It's only tested that a start moves only when you mean it to, that a
ghost keeps its path, pace and pauses, that "Mine" gives away no borrowed start before the true
scene, and that going from a clash to the rock tags nothing.

### Your mistakes

**The mistakes that are marked are just those that the report counts for that color.** Both come
from one line of the report. It's proved that a line's numbers are true of the animal's prints that
aren't buried, that its missed prints are just those of them that aren't in the color, and that its
strays are just the other animals' prints that are. It's also proved that a color has a line only
while it has a ghost. It's only tested which prints are buried, which animal a ghost is taken for,
and where the view goes.

**Every print that you missed is one that a click or a tap can tag.** It's proved that each has a
point where pointing gets it, since the search for a patch checks that of every one that it finds.
It's only tested, on all sixty shelves, that the patch is 4 cm across, that a phone can zoom in and
tap it, and that no print which has one is left out as buried.

**Nothing is marked on a shelf whose true scene you haven't asked to see.** It's proved that the
report is empty unless it's told that you have asked. It's only tested that the page tells it the
truth about the open shelf, and that the marks go when you leave.

**Showing or hiding your mistakes never changes a tag, a tape, an answer or a start.** The compiler
checks that the functions that show and hide them can't save anything. It's only tested that the
buttons do nothing else.

## Limits

- A question's flag or a tape's label can hide a glow. Zooming in, or lifting the tapes, uncovers it.
- A hollow's foot in a trail is a guess. Only clear prints are proved to get the right one.
- A caption can be very short, even a single frame. "Next event" stops at each.
- A perfect reconstruction can clash, as it does on shelf 33.
- High-contrast themes aren't supported.
- A slow double press, with more than half a second between its halves, may count as two.

## The code

| Folder in site/src | What's in it |
|-|-|
| rules | Plain functions, and all the claims but those in app.stet. `cast`, `actor` and `scene` act out the afternoon in `mud`, and `wear` makes that a `slab`. `tracker`, `truth`, `poles` and `quiz` choose the questions. `trail` and `ghost` make the reconstruction, `show` and `lead` aim its camera, `overlap` and `fit` check its timing, and `report` finds its mistakes, leaving out what `burial` finds. |
| state | The page's vars, and what changes them |
| views | The markup |
| paint | The drawing on the canvases |

A saved notebook names prints and questions by their positions, so a test fails if any shelf changes.
If the change is meant, leave the records in rules/editions as they are, and start a new edition:

1. Set a new storage key in rules/edition.stet, and run `stet accept`.
2. Add its record, by the command in rules/edition.tests.
3. Decide what's carried over. Today that's from one earlier key, and needs the prints to be the same.

The page uses Stet's look, icons, tabs, dialog, shortcuts, undo, gestures and zoom buttons. It leaves
out these parts:

- The frame of extra/zoomable enlarges a picture that fits inside it. The shelf is far longer than
  its frame and is repainted at each zoom, so it uses extra/gestures directly.
- extra/panes would let the replay's two pictures differ in size, and they have to keep one scale.
- The menus' select is for options that need markup. Those of "Follow" are plain words, so it's the
  browser's own.
- The range slider has two thumbs, and a ghost's bar has a fixed length, so a start is the browser's
  own slider. That takes only the keys, since it would jump to a finger that's scrolling.
- The rows and the clashes have a fixed order and no columns, so neither is a data table.
- Tooltips and toasts would hide or take away words that are wanted beside the tools.
