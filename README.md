# Tracks in the Riverbed

Low water has uncovered a long shelf of dinosaur tracks. The page acts out an afternoon in which
invented animals drink, wander, meet and flee, keeps only their footprints, and wears some of those
away. You work out what happened.

It's written in Stet, whose pages are experimental, and has been tried only in Chromium.

    stet run --watch    # serves it at http://127.0.0.1:8080
    stet test           # needs Node 22.15 or later, and Chromium, and takes some minutes
    stet prove

## How to use it

- **Move** by dragging bare rock or the strip below it. The hand lens shows the print you point at.
- **Tag** each animal's prints in its own color, by clicking them or dragging along a track.
  "Rub out" doesn't ask first, and Undo can't bring the color back after a reload, a change of shelf,
  or another tab's marks on the same shelf.
- **Measure** from a print to the next of the same foot. More than 8 foot lengths is a run, and the
  speed comes from Alexander's formula for dinosaur tracks.
- **Answer** the shelf's seven or eight questions. Your first answer stands, and then the prints
  that settle it are ringed. To answer with a place, pick one of the flagged animal's own prints
  there, and press "Answer with this print". A pick is never saved.
- **Watch the afternoon.** Each color walks as a ghost, beside the true scene once you ask for it.
  A ghost's path and pace come from your tags, and from the strides between them. Rock has no clock,
  so it borrows its pauses from the true scene, and its start too until you set "Timing" to "Mine".
- **Time it yourself** under "Mine". Each ghost has a row, where you set its first step in whole
  seconds from 0:00 to 3:00, by its bar, the arrow keys, or − and +. Its pauses are still borrowed.
  Once the true scene is shown, the row marks the borrowed start too, and you aren't scored on it.
  Undo doesn't take back a move. Changing "Timing" winds the clock back to the first ghost, since a
  borrowed time on it would give a start away.
- **Let the rock check your timing.** An overlap is two clear prints, in two colors that have ghosts,
  where one covers enough of the other to settle "Which came by first". It clashes unless the ghost
  of the print underneath steps there strictly first. Choose a clash to see that moment. It's ringed
  until it's cleared, and "See it on the rock" takes you there. A clash can come from guessed steps,
  and not only from a wrong start or tag, since the dotted steps set a ghost's pace. Many timings
  fit, so none is called right. If none does, the page names the colors of each group that can't be
  timed, and that could be without any one of its members.
- **Follow** one color, or "The story", which is the animal in the caption. "Next event" chooses that
  too, and an entrance's caption waits until its animal is on the shelf. "Automatic" follows a ghost
  whenever one is about, and stands in while your choice isn't. The choice isn't saved.
- **See your mistakes** once the true scene is shown. A line of the report that has a missed print or
  a stray has "Show me", which opens the rock with Tag and that chalk, at the mistake that's nearest
  the 0 m end. A print that you missed glows, in the lens too, a stray has a cross, and the strip
  shows both. The marks keep up with the report as you work with any chalk. So they go while the
  color has no ghost, and come back with it, and they change animals if the ghost does. They last
  until "Hide mistakes", or until you leave the rock or the shelf, and aren't saved.
  A glowing print has any chalk that you gave it round its rim. Later prints still lie on top, so
  its outline is drawn across them, and a cross goes on the part of a stray that shows. A few hollows
  are wholly buried. No click reaches those, so ring one with N or P, and press Enter.

There are sixty shelves, at addresses such as `?shelf=12`. They vary one plot, in its cast, its
paths and its wear. Your work on each is kept in the browser. The field guide lists the keys.

## The rules, and how they're kept

**Each print belongs to one foot of one animal.** It's proved that every print comes from just one
footfall, that no footfall leaves two, and that a print lies where that foot fell and shows no other
side or species. It's only tested that shape and size tell the animals apart, on all sixty shelves.

**Left and right alternate, even where prints are missing.** It's proved that an animal's steps are
numbered with none skipped, and that two of its clear prints show the same foot just when they're an
even number of steps apart. It's also proved that the steps of your own trails alternate whatever you
tag, and never put the wrong foot on a print. It's only tested that a trail takes in every tagged
print, that one animal's prints come in their true order, and that it has the true steps wherever the
tape can read each stride. The order of a trail that mixes animals is an estimate.

**A number of filled-in steps that isn't called a guess is the true one.** The page gives it as fact
only when the tape reads every stride from the trail's first print to its last, and every tagged
print is one of those steps. Where prints are lost or worn, the rock doesn't settle how many steps
there were, so the page says "about", and the number and the ghost's timing can be well out. This is
only tested, on 400 drawn choices of tags for each of the sixty shelves.

**Later prints overlie earlier ones.** It's proved that the layers are in order of time, that the
print on top at any point was made no earlier than any other there, and that pointing there finds it.
The proofs stop at the prints' outlines, in meters. Painting, and turning a click into a place, are
only tested. On all sixty shelves, a test zooms in on the overlap that settles who came first, and
reads the pixels of the rock and of the lens, with and without chalk.

**Only questions that the prints can answer are asked.** A tracker tries each candidate, knowing
only the surviving prints and the old shoreline. It's proved that a question is kept only if:

- the print on top under each flag's pole is the one that the tracker was given;
- no print lies under the "?" for a missing one;
- the tracker finds an answer, and the same answer is read from the true scene.

That holds because every question is checked as the shelf is made. That check also looks for other
prints at eight points round each pole, which is only tested. So are the tracker's reasoning, the
reading of the true scene, the wording, and the fact that every shelf has questions at all.

The tracker reads a clear print whole, even if it's partly covered, and so does the lens's caption.
It's only tested, on all sixty shelves, that every clear print shows a patch 4 cm across to point
at, and that flagged prints and evidence can be clicked where they overlap others. Those clicks are
in a window of 1140 by 800. A smaller one may need zooming in.

**Your first answer stands.** It's proved that an answer is recorded if its question has none, that
it answers no other question, and that no method of the notebooks changes or removes one. The
compiler checks that the page saves by just five functions. It's only tested that they call those
methods rightly, through a reload, Undo and a second tab. Saves have no lock, so two tabs that save
within some 50 milliseconds of each other can lose a change, even on different shelves.

**A double click doesn't answer the next question.** It's proved that an answer is recorded only
after a check that its click was a first one. That check is tested, and so are a double click and a
double tap where two buttons share a place.

**A pointed answer is the print that you picked, confirmed while you can see it.** It's proved that
the page records a print only if that's the pick, and only after a check that its middle is on the
screen with nothing in front of it. That check is only tested. So are the facts that the pick is the
last print you touched, that picking saves nothing, and that whatever ends pointing drops the pick,
which includes an answer from another tab. The button brings back a pick that's out of sight. While
you point, the rock stays in the window as the page scrolls, and shrinks if the window is very low.

**You can't tag, measure or pick a print that's out of sight.** It's proved that the page first
checks that the print is in the picture, or at its edge. That check is only tested. Enter on a ringed
print that's out of sight brings it back.

**Whoever you follow is in the picture while it's on the shelf.** It's proved that the choices are
"Automatic", just the colors that have ghosts, and "The story" just when the true scene is shown. It's
also proved that a color gives the camera the very place of its ghost whenever that's about. It's
only tested that the pictures show that place, on a phone too, and that "The story" shows an animal
that its caption names, on all sixty shelves.

**The clashes are the ones that you watch.** It's proved that an overlap is a clash just when, among
the ghosts as you've timed them, the upper print's steps there no later than the lower one's. Which
pairs of prints overlap enough, that a ghost steps on every print of its color, and the list's order
are only tested, on four drawn choices of tags and starts for each of the sixty shelves. So is the
moment that a chosen clash shows, with every print tagged rightly.

**"No timing fits" is said just when none does.** It's proved that this is the verdict just when no
whole seconds from 0:00 to 3:00 would clear every overlap, and that "fits" is the verdict just when
there are overlaps and none clashes. It's only tested that the page words those verdicts rightly,
which colors it names, and that some timing fits on all sixty shelves when every print is tagged
rightly.

**Setting a timing never changes a tag, a tape or an answer.** That's proved of the notebooks'
methods, and so are the facts that a move changes no other start, and that choosing a timing, saving
marks or recording an answer changes none. It's only tested that a ghost keeps its path, its pace
and its pauses, that no borrowed start shows under "Mine" before the true scene does, and that going
from a clash to the rock tags nothing. For that, the rock ignores the pointer for a moment.

**The mistakes that are marked are just those that the report counts for that color.** Both
are read from one line of the report. It's proved that a line's numbers are the true ones, that it
lists as missed just the animal's prints that aren't in its color, and as strays just the other prints
that are, and that a color has a line only while it has a ghost. It's only tested which animal a ghost
is taken for, how the line is worded, where the view goes, and that the rock, the lens and the strip
draw those lists.

**Nothing is marked on a shelf whose true scene you haven't asked to see.** It's proved that the
report has no lines to mark from, unless it's told that you have asked. It's only tested that the page
tells it so from the open shelf's notebook, and that the marks go when you leave.

**Showing or hiding your mistakes never changes a tag, a tape, an answer or a start.** The compiler
checks that the code for "Show me" and "Hide mistakes" can't save anything. It's only tested that the
rock ignores the pointer for a moment after each, so that a double click tags nothing. Over another
button, Stet drops the second click if it comes within half a second.

**Saved work keeps its meaning.** It's tested that all sixty shelves match the record for the
storage key. It's proved that carrying work over from the earlier edition keeps every tag, tape and
answer, but for answers to the questions that are listed as replaced. That list of seven is tested
against the two records.

It's also proved that a guess is scored right only if it's the answer or, for a place, a print of
its evidence; that the tape gives no speed between prints that differ in side or shape, or by a
tenth in size; that sweeping chalk over prints changes no tag that's already there; and that
recording an answer or a look at the true scene changes no tag or tape. It's tested, for every pair
of prints on every shelf, that what the tape calls a stride really was one. The scene, the ghosts'
timing, the gestures and everything that's drawn are only tested.

## The code

| Folder in site/src | What's in it |
|-|-|
| rules | Plain functions, and all the claims but those in app.stet. `cast`, `actor` and `scene` act out the afternoon in `mud`, and `wear` makes that a `slab`. `tracker`, `truth`, `poles` and `quiz` choose the questions. `trail` and `ghost` make the reconstruction, `show` and `lead` aim its camera, `overlap` and `fit` check its timing, and `report` finds its mistakes. |
| state | The page's vars, and what changes them |
| views | The markup |
| paint | The drawing on the canvases |

A saved notebook names prints and questions by their positions, so a test fails if any shelf changes.
If the change is meant, leave the records in rules/editions as they are, and start a new edition:

1. Set a new storage key in rules/edition.stet, and run `stet accept`.
2. Add its record, by the command in rules/edition.tests.
3. Decide what's carried over. Today that's from one earlier key, and needs the prints to be the same.

The page uses Stet's look, icons, tabs, dialog, shortcuts, undo, gestures and zoom buttons. It leaves
out these parts:

- The frame of extra/zoomable enlarges a picture that fits inside it. The shelf is far longer than
  its frame and is repainted at each zoom, so it uses extra/gestures directly.
- extra/panes would let the replay's two pictures differ in size, and they have to keep one scale.
- The menus' select is for options that need markup. Those of "Follow" are plain words, so it's the
  browser's own.
- The range slider has two thumbs, and a ghost's bar has a fixed length, so a start is the browser's
  own slider. The rows and the clashes have a fixed order and no columns, so neither is a data table.
- Tooltips and toasts would hide or take away words that are wanted beside the tools.
