# Tracks in the Riverbed

Low water has uncovered a long shelf of dinosaur tracks. This page acts out an afternoon in which
invented animals drink, wander, meet and flee, keeps only their footprints, and wears some away. You
work out what happened, and watch your reconstruction beside the true scene.

## Your first visit

The page is written in Stet, whose pages are experimental. Run this, and open http://127.0.0.1:8080.

    stet run --watch

Drag bare rock, or the strip below it, to move along the shelf. The hand lens shows the print that
you point at. A *clear print* has toes, which tell you the species and the foot. A *hollow* has worn
too far for that.

1. **Measure a stride,** which goes from one print to the next of the same foot. Choose "Measure",
   and click the print at the foot of flag A, at 15 meters. Then click the Sicklejaw's left foot
   that's level with it, about 2.5 meters to the right. The tape says "Stride 2.4 m",
   "Foot lengths 4.9" and "Walking at 5 km/h".
2. **Answer the question** by pressing "Walking". The page rings the prints that settle it, and says
   "Right. It was walking. That stride is 2.4 m, or 4.9 foot lengths, and a run is over 8."
3. **Tag the prints,** which means giving each animal's a color of its own. Choose "Tag", and click
   the same two prints to chalk them red. The page joins them into a *trail*. A right foot must have
   come between them, so it draws a *dotted step* there.
4. **Watch a ghost** by choosing "Watch the afternoon". Two or more clear prints in one color raise
   a *ghost*, which walks their trail, so a red Sicklejaw takes that stride. To send it further, tag
   more of its prints, by clicking them or dragging along its track.
5. **Compare it with the truth** by pressing "Show the true scene". That gives away the answers. The
   *report* below it has a line for each ghost, and yours says "Red is the Sicklejaw: 2 of its 35
   prints".
6. **See your mistakes** by pressing "Show me" on that line. The Sicklejaw's prints that you
   *missed* glow on the rock. A *stray*, which is another animal's print in this color, would have a
   cross.

Rock has no clock, so a ghost borrows its *start*, the moment of its first step, from the true
scene. For a harder puzzle, set "Timing" to "Mine" in the replay, and choose the starts yourself.
Where one color's print lies on another's, that's an *overlap*, and the ghost underneath has to step
there first. If it doesn't, the page lists a *clash*.

There are sixty shelves, at addresses such as `?shelf=12`, and each has seven or eight questions.
They vary one plot, in its cast, its paths and its wear. Your work on each is kept in the browser,
and the field guide lists the keys.

## What's proved, and what's only tested

Most proofs are about the functions that work things out or change your saved work. Which of them a
gesture calls, and what it hands them, is only tested unless a row says otherwise. So are the scene,
the ghosts' pace, all wording and all that's drawn.

### The rock

| Rule | Proved | Only tested |
|-|-|-|
| **Each print belongs to one foot of one animal.** | A print comes from just one footfall, lies where that fell, and never shows the wrong side or species. No footfall leaves two. | Shape and size tell the animals apart, on every shelf. |
| **Left and right alternate, even where prints are missing.** | An animal's clear prints show the same foot just when they're an even number of steps apart, counting every step. Your trails alternate whatever you tag, and never put the wrong foot on a clear print. | A trail takes in every tagged print, and has one animal's prints in their true order. |
| **A number of dotted steps is the true one, unless the page says "about".** | — | It's tried on 400 random choices of tags for each shelf. |
| **Later prints overlie earlier ones.** | By the outlines, the print on top at any point was made no earlier than any other there, and pointing there finds it. | On every shelf, the pixels show the overlap that settles who came first, on the rock and in the lens, with and without chalk. |
| **The tape gives a speed only for a real stride.** | It gives none between prints that differ in side or shape, or by a tenth in size. | The rest is tried for every pair of prints on every shelf. |

### The questions

Each question is first put to a *tracker*, which is code that knows only the surviving prints and
the old shoreline.

| Rule | Proved | Only tested |
|-|-|-|
| **Only questions that the prints can answer are asked.** | A question is kept only if the tracker finds the true scene's answer. The print on top under each flag is the one that the tracker was given, and none lies under the "?" for a missing one. | The tracker reasons soundly, the true scene is read rightly, no other print crowds a flag's pole, and every shelf has questions. Each clear print shows a patch 4 cm across, and those that an answer rests on can be clicked in a window of 1140 by 800. |
| **Only a right answer scores.** | The tracker's answer counts as right. No other does, except that a place can be answered with another of the prints that settle it. | — |
| **Your first answer stands.** | An answer is recorded if its question has none, and answers no other question. No change to your work alters or removes one. The compiler checks that just five functions save. | They keep your answer through a reload, Undo and a second tab. |
| **A double click doesn't answer the next question.** | An answer is recorded only after a check that its click was a first one. | The check is right, by mouse and by finger. |
| **A pointed answer is the print that you picked, confirmed while you can see it.** | Only your pick is recorded, after a check that its middle is on the screen with nothing in front. | The check is right, and the pick is the last print that you touched. Picking saves nothing, and the pick is dropped when pointing ends, even by another tab's answer. |

### Your work

| Rule | Proved | Only tested |
|-|-|-|
| **You can't tag, measure or pick a print that's out of sight.** | The two functions that act on a print run only after a check that some of it is on the screen. | The check is right, every gesture goes through those functions, and Enter brings the print back. |
| **A drag or an answer never changes a tag that's there.** | A drag tags only prints that had no tag. Recording an answer, or a look at the true scene, changes no tag or tape. | — |
| **Scrolling the page never changes a tag, a tape, an answer or a start.** | — | It's tried by swipes from all over the controls. |
| **Nor does the second half of a double press on a control that then moves or goes.** | — | It's tried by mouse and by finger, on a tour of the buttons in five windows. |
| **Saved work keeps its meaning.** | Work from the shelves' earlier edition keeps every tag, tape and answer, but for answers to questions listed as replaced. | That list of seven is right, and no shelf has changed since its edition was recorded. |
| **The view shows the prints that it's sent to.** | — | It's tried as a phone is turned. |

### The replay

| Rule | Proved | Only tested |
|-|-|-|
| **Whoever you follow is in the picture while it's on the shelf.** | The choices under "Follow" are "Automatic", just the colors that have ghosts, and "The story" just when the true scene is shown. Following a color aims right at its ghost, whenever that's about. | "The story" shows an animal that its caption names, on every shelf. |
| **The clashes are the ones that you watch.** | An overlap is a clash just when, in the replay as you've timed it, the ghost underneath doesn't step there strictly first. | The right prints count as overlaps, and a ghost steps on every print of its color. The list is in order, and a chosen clash shows the right moment. |
| **"No timing fits" is said just when none does.** | It's said just when no starts that you could set are free of clashes. Your timing "fits" just when there are overlaps and none clashes. | The right colors are then named. Some timing fits on every shelf when all prints are tagged rightly. |
| **Setting a timing never changes a tag, a tape or an answer.** | That holds of your saved work. Saving one start changes no other, and saving a choice of timing, a tag, a tape or an answer changes none. | A start moves only when you mean it to, and a ghost keeps its path, pace and pauses. "Mine" gives away no borrowed start before the true scene, and going from a clash to the rock tags nothing. |

### Your mistakes

A hollow is *buried* if later prints leave no patch of it, 4 cm across, to point at.

| Rule | Proved | Only tested |
|-|-|-|
| **The marked mistakes are just those that the report counts for that color.** | Both come from one line, which a color has only while it has a ghost. The line's numbers are true of the animal's prints that aren't buried. The missed prints are just those of them that aren't in the color, and the strays are just the other animals' prints that are. | The right prints count as buried, a ghost is taken for the right animal, and the view goes to the right place. |
| **A click or a tap can tag every print that you missed.** | Each has a point where pointing gets it, since the search for a patch checks that on every call. | On every shelf, the patch is 4 cm across, a phone can zoom in and tap it, and no print that has one counts as buried. |
| **Nothing is marked on a shelf whose true scene you haven't asked to see.** | The report is empty unless it's told that you have asked. | The page tells it the truth about the open shelf, and the marks go when you leave. |
| **Showing or hiding your mistakes never changes a tag, a tape, an answer or a start.** | The compiler checks that the functions that show and hide them can't save. | The buttons do nothing else. |

## The fine points

**Strides and trails.** The tape's speed comes from Alexander's formula for dinosaur tracks. A
ghost's path and pace come from your tags and the strides between them, dotted steps included. The
page gives the number of dotted steps as fact only when the tape reads every stride of the trail,
and every tagged print is one of those steps.

**Pointing to a place.** To answer with a place, pick one of the flagged animal's own prints there,
and press "Answer with this print". If the pick is out of sight, that button brings it back instead.
While you point, the rock stays in the window as the page scrolls, and shrinks if the window is very
low. The tracker reads a clear print whole even if it's partly covered, and so does the lens's
caption.

**Out of sight.** A print is out of sight if you've panned away from it, if it's scrolled out of the
window, or if it's behind the zoom buttons or the words of welcome. What's painted on the rock
doesn't count. N and P ring a print, and Enter clicks it, unless it's out of sight and has to be
brought back.

**The view.** A question, an answer, a clash or "Show me" sends the view to some prints. It keeps
them in the picture as the rock changes size, until you move it. If they don't all fit, it shows the
first.

**Your own timing.** Set a ghost's start in whole seconds from 0:00 to 3:00, by its row's bar, a
click or a tap on its line, the arrow keys, or − and +. Undo doesn't take back a move. A ghost's
pauses are always borrowed. Once the true scene is shown, the row marks the borrowed start too, and
you aren't scored on it. Changing "Timing" winds the clock back to the first ghost, since a borrowed
time on it would give a start away.

**Clashes.** An overlap counts only between clear prints, in two colors that have ghosts, where one
covers enough of the other to settle "Which came by first". Choose a clash to see its moment. It's
ringed until it's cleared, and "See it on the rock" takes you there. A clash can come from dotted
steps, as well as from a wrong start or tag. Many timings fit, so none is called right. If none
fits, the page names the colors of each group that can't be timed, and that could be without any one
of its members.

**Following.** "The story" follows the animal in the caption, and "Next event" chooses it too. An
entrance's caption waits until its animal is on the shelf. "Automatic" follows a ghost whenever one
is about, and stands in while your choice isn't. The choice isn't saved.

**The marks on your mistakes.** Only a line with a missed print or a stray has "Show me". It opens
the rock with Tag and that chalk, at the mistake that's nearest the 0 m end. The strip shows both
kinds of mark, and the lens shows the glow. A glowing print has any chalk that you gave it round its
rim. Later prints still lie on top, so its outline is drawn across them, and a cross goes on the
part of a stray that shows. The marks keep up with the report as you work with any chalk. So they go
while the color has no ghost, come back with it, and change animals if it does. They last until
"Hide mistakes", or until you leave the rock or the shelf, and aren't saved.

**Buried hollows.** The report leaves an animal's buried hollows out of both of its numbers, tagged
or not, so they're never missed and never glow. One that's in another animal's color is still a
stray there. Their tags stay, and the ghosts still step on them. A click may not reach one, so to
change its tag, ring it and press Enter, or rub out its color.

**Scrolling by finger.** A finger that goes more than 8 pixels sideways on a ghost's row is
dragging, so if it then scrolls after all, the start moves for a moment and is put back. On the rock
and the strip, a finger never scrolls the page.

**Double presses.** For half a second after a control moves or goes, the page drops a press in the
same place, whatever has come up there. After a choice under "Follow" it drops one anywhere else,
since it isn't told where the list was pressed. After "Show me", "Hide mistakes" or
"See it on the rock", the whole rock ignores the pointer for 750 ms, even if a key pressed the
button. Quick presses on a button that stays put all count, unless it's one that gives an answer or
goes on from one.

## Limits

- The page has been tried only in Chromium, and doesn't support high-contrast themes.
- "Rub out" doesn't ask first. Undo can't bring the color back after a reload, a change of shelf, or
  another tab's marks on the same shelf.
- Saves have no lock, so two tabs that save within some 50 milliseconds of each other can lose a
  change, even on different shelves.
- In a window that's smaller than 1140 by 800, you may have to zoom in to click a print.
- Where prints are lost or worn, the number of dotted steps and the ghost's timing can be well out.
- A hollow's foot in a trail is a guess, and so is the order of a trail that mixes animals.
- A question's flag or a tape's label can hide a glow. Zooming in, or lifting the tapes, uncovers
  it.
- A caption can be very short, even a single frame. "Next event" stops at each.
- A perfect reconstruction can clash, as it does on shelf 33.
- A slow double press, with more than half a second between its halves, may count as two.

## The code

    stet test     # needs Node 22.15 or later, and Chromium, and takes some minutes
    stet prove

The program is in site/src, with the tests beside what they test. The claims are in rules/, but for
those in app.stet, state/review.stet and state/room.stet.

| Folder | What's in it |
|-|-|
| rules | These are plain functions. `cast`, `actor` and `scene` act out the afternoon in `mud`, and `wear` makes that a `slab`. `tracker`, `truth`, `poles` and `quiz` choose the questions. `trail` and `ghost` make the reconstruction, and `show` and `lead` aim its camera. `grip` says when a pointer moves a start, and `overlap` and `fit` check the timing. `report` finds the mistakes, leaving out what `burial` finds, and `uncovered` finds the part of a print that shows. |
| state | These are the page's vars, and what changes them. `viewport` moves the view, and `sight` asks what can be seen. `room` goes between the rock and the replay, and `presses` has every guard against a double press. |
| views | These have the markup. |
| paint | These draw on the canvases. |

The tests act through visitor.tests, read canvases through pictures.tests, and take their tags from
rules/taggings.tests. rules/patches.tests, rules/truth.stet and `can_fit_by_paths` check other code,
so keep them apart from it even where they look like copies.

Saved work names prints and questions by their positions, so a test fails if any shelf changes. If
the change is meant, leave the records in rules/editions as they are, and start a new edition:

1. Set a new storage key in rules/edition.stet, and run `stet accept`.
2. Add its record, by the command in rules/edition.tests.
3. Decide what's carried over. Today that's from one earlier key, and needs the prints to be the
   same.

The page uses Stet's look, icons, tabs, dialog, shortcuts, undo, gestures and zoom buttons. It
leaves out these parts:

- The frame of extra/zoomable enlarges a picture that fits inside it. The shelf is far longer than
  its frame and is repainted at each zoom, so it uses extra/gestures directly.
- extra/panes would let the replay's two pictures differ in size, and they have to keep one scale.
- The menus' select is for options that need markup. Those of "Follow" are plain words, so it's the
  browser's own.
- The range slider has two thumbs, and a ghost's bar has a fixed length, so a start is the browser's
  own slider. That takes only the keys, since it would jump to a finger that's scrolling.
- The rows and the clashes have a fixed order and no columns, so neither is a data table.
- Tooltips and toasts would hide or take away words that are wanted beside the tools.
