# Tracks in the Riverbed

Low water has uncovered a long shelf of dinosaur tracks. The page acts out an afternoon in which
invented animals drink, wander, meet and flee, keeps only their footprints, and wears some of those
away. You work out what happened.

It's written in Stet, whose pages are experimental, and has been tried only in Chromium.

    stet run --watch    # serves it at http://127.0.0.1:8080
    stet test           # needs Node 22.15 or later, and Chromium
    stet prove

## How to use it

- **Move** by dragging bare rock or the strip below it. The hand lens shows the print you point at.
- **Tag** each animal's prints in its own color, by clicking them or dragging along a track.
- **Measure** from a print to the next of the same foot. More than 8 foot lengths is a run, and the
  speed comes from Alexander's formula for dinosaur tracks.
- **Answer** the shelf's seven or eight questions. Your first answer stands, and then the prints
  that settle it are ringed.
- **Watch the afternoon.** Each color walks as a ghost, beside the true scene once you ask for it.
  A ghost's path and pace come from your tags. Rock has no clock, so it borrows its start and its
  pauses from the true scene.

There are sixty shelves, at addresses such as `?shelf=12`. They vary one plot, in its cast, its
paths and its wear. Your work on each is kept in the browser. The field guide lists the keys.

## The rules, and how they're kept

**Each print belongs to one foot of one animal.** It's proved that every print comes from just one
footfall, that no footfall leaves two, and that a print lies where that foot fell and shows no other
side or species. It's only tested that shape and size tell the animals apart, on all sixty shelves.

**Left and right alternate, even where prints are missing.** It's proved that an animal's steps are
numbered with none skipped, and that two of its clear prints show the same foot just when they're an
even number of steps apart. It's also proved that the steps of your own trails alternate whatever you
tag, and never put the wrong foot on a print. It's only tested that a trail takes in every tagged
print in the right order, and how many steps it fills in, which is an estimate.

**Later prints overlie earlier ones.** It's proved that the layers are in order of time, and that
the print on top at any point was made no earlier than any other there. It's only tested, at one
overlap, that the canvas paints them that way and that a click gets the top one.

**Only questions that the prints can answer are asked.** A tracker tries each candidate, knowing
only the surviving prints and the old shoreline. It's proved that a question is kept only if the
tracker finds an answer, and that the same answer is read from the true scene. That holds because
every question is checked as the shelf is made. The tracker's reasoning, the reading of the true
scene and the wording are only tested, and so is the fact that every shelf has questions at all.

It's also proved that the tape gives no speed between prints that differ in side, shape or size, and
that sweeping chalk over prints changes no tag that's already there. It's tested, for every pair of
prints on every shelf, that what the tape calls a stride really was one. The scene, the ghosts'
timing, the gestures and everything that's drawn are only tested.

## The code

| Folder in site/src | What's in it |
|-|-|
| rules | Plain functions, and all the claims. `cast`, `actor` and `scene` act out the afternoon in `mud`, and `wear` makes that a `slab`. `tracker`, `truth` and `quiz` choose the questions. `trail` and `ghost` make the reconstruction. |
| state | The page's vars, and what changes them |
| views | The markup |
| paint | The drawing on the canvases |

A saved notebook names prints and questions by their positions. So a change to how shelves are made
should also change the storage key in state/notes.stet.

The page uses Stet's look, icons, tabs, dialog, shortcuts, undo, gestures and zoom buttons. It leaves
out these parts:

- The frame of extra/zoomable enlarges a picture that fits inside it. The shelf is far longer than
  its frame and is repainted at each zoom, so it uses extra/gestures directly.
- extra/panes would let the replay's two pictures differ in size, and they have to keep one scale.
- Tooltips and toasts would hide or take away words that are wanted beside the tools.
