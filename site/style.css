@import "stet/look";

@palette { color: #e0a458; gray: warm }

:root {
  --font-heading: "Iowan Old Style", "Palatino Linotype", Palatino, Georgia, "Liberation Serif", serif;
  --ink: #1b1713;
  --slate: #26201a;
  --rule: #3d342a;
  --bone: #f1e6d2;
  --ochre: #eab469;
}

body { background: var(--ink) }

.dig {
  display: flex;
  flex-direction: column;
  height: 100dvh;
  min-height: 38rem;
  background: var(--ink);
  color: var(--bone);
}

.masthead {
  display: flex;
  flex-wrap: wrap;
  align-items: center;
  gap: 0.25rem 1.25rem;
  padding: 0.5rem 1.25rem;
}

.masthead h1 { margin: 0; font-size: 1.55rem; font-weight: 500 }

.masthead [role="tablist"] { margin: 0; border: 0; box-shadow: none }

.shelves { display: flex; align-items: center; gap: 0.2rem; margin-left: auto; white-space: nowrap }

.room { display: flex; flex: 1; flex-direction: column; gap: 0; min-height: 0; margin: 0; padding: 0 }

/* It has room for its longest words, so that the rock doesn't jump as she puts a mistake right. */
.legend {
  display: flex;
  flex: none;
  align-items: center;
  justify-content: space-between;
  gap: 0.75rem;
  min-height: 2.6rem;
  padding: 0 1.25rem 0 calc(1.25rem - 6px);
  border-left: 6px solid;
  background: var(--slate);
  font-size: 0.92rem;
  line-height: 1.25;
}

.legend button { flex: none }

.rock { position: relative; flex: 1; min-height: 16rem }

.rock canvas {
  position: absolute;
  width: 100%;
  height: 100%;
  cursor: grab;
  touch-action: none;
  outline-offset: -2px;
}

#overview { flex: none; width: 100%; height: 2.5rem; cursor: ew-resize; touch-action: none }

.rock canvas.over-print { cursor: pointer }

/* The desk keeps one height, so that the rock doesn't jump as its words change. */
.desk {
  display: grid;
  flex: none;
  grid-template-columns: minmax(0, 1.2fr) minmax(0, 0.7fr) minmax(0, 1.45fr);
  height: 13.5rem;
  background: var(--slate);
  font-size: 0.92rem;
}

.desk > section {
  display: flex;
  flex-direction: column;
  gap: 0.65rem;
  padding: 0.85rem 1.25rem;
  overflow-y: auto;
}

.desk > section + section { border-left: 1px solid var(--rule) }
.desk header { display: flex; flex-wrap: wrap; align-items: center; gap: 0.5rem }
.dig h2 { margin: 0; font: 1.25rem / 1.2 var(--font-heading); letter-spacing: 0 }
.dig p { margin: 0 }

.chalks { display: flex; flex-wrap: wrap; align-items: center; gap: 0.55rem }

.chalk {
  display: grid;
  place-content: center;
  width: 2.1rem;
  height: 2.1rem;
  border-radius: 50%;
  color: var(--ink);
  font-size: 0.8rem;
  font-weight: 700;
}

.chalk[aria-pressed="true"] { box-shadow: 0 0 0 2px var(--slate), 0 0 0 4px var(--bone) }

.desk > .lens { align-items: center; justify-content: center; gap: 0.5rem; text-align: center }

#lens {
  flex: none;
  width: 8rem;
  height: 8rem;
  border-radius: 50%;
  background: radial-gradient(circle at 35% 30%, #5b5041, #2f281f 70%);
  box-shadow: 0 0 0 3px #a9834a, 0 4px 14px 3px #0008;
}

.figures { display: flex; justify-content: space-between; gap: 1rem; margin: 0 0 0.6rem }
.figures dt { color: var(--muted-foreground); font-size: 0.8rem }
.figures dd { margin: 0; font: 1.6rem / 1.15 var(--font-heading) }
.lift { align-self: start }

.gauge {
  position: relative;
  display: flex;
  justify-content: space-between;
  padding: 0 0.6rem;
  border-radius: 1rem;
  background: linear-gradient(90deg, #a8ece0 50%, #ff9d3c 50%);
  color: var(--ink);
  font-size: 0.72rem;
  font-weight: 600;
}

.gauge i {
  position: absolute;
  inset-block: -4px;
  width: 8px;
  margin-left: -4px;
  border: 2px solid var(--slate);
  border-radius: 4px;
  background: #fff;
}

/* She confirms a pick while she can see it, so the rock doesn't scroll away from the button. */
.rock.pointing { position: sticky; top: 0; z-index: 1 }
.rock.pointing canvas { cursor: crosshair }
#pick { flex-basis: 100% }
.questions:has(#pick) { gap: 0.25rem }

@media (max-height: 28rem) {
  .rock.pointing { min-height: 0; max-height: 48svh; margin-top: auto }
}

.questions { outline: none }
.questions header { gap: 0.3rem; min-height: 1.9rem }
.choices { display: flex; flex-wrap: wrap; align-items: center; gap: 0.5rem; margin-top: auto }

.pip {
  display: grid;
  place-content: center;
  width: 1.7rem;
  height: 1.7rem;
  border: 1px solid #5a4d3e;
  border-radius: 50%;
  font-size: 0.8rem;
}

.pip.right { background: #2f6a45 }
.pip.wrong { background: #7d332b }
.pip[aria-current] { border: 2px solid var(--ochre); font-weight: 700 }

.pane { position: relative; flex: 1; min-height: 13rem; margin: 0 0 2px; background: #120f0c }
.pane canvas { position: absolute; width: 100%; height: 100% }

.pane figcaption {
  position: absolute;
  top: 0.6rem;
  left: 1.25rem;
  padding: 0.15rem 0.7rem;
  border-radius: 1rem;
  background: #1b1713d0;
  color: var(--bone);
  font: 1rem var(--font-heading);
}

.veil {
  position: absolute;
  inset: 0;
  display: grid;
  place-content: center;
  justify-items: center;
  gap: 0.6rem;
  padding: 1rem;
  text-align: center;
}

.controls { display: flex; flex-wrap: wrap; gap: 0.5rem 1rem; padding: 0.7rem 1.25rem; background: var(--slate) }

.transport {
  display: flex;
  flex: 1 1 38rem;
  align-items: center;
  gap: 0.5rem 1rem;
  margin: 0;
  padding: 0;
  border: 0;
}

.transport input { flex: 1; min-width: 4rem }
.play { min-width: 5.8rem }
.follow, .timing-choice { display: flex; align-items: center; gap: 0.5rem }
.follow select { width: auto }
#clock { font-variant-numeric: tabular-nums }

#caption,
.welcome {
  position: absolute;
  left: 50%;
  width: max-content;
  max-width: 92%;
  padding: 0.15rem 0.9rem;
  translate: -50%;
  border-radius: 1rem;
  background: #1b1713e0;
  font: italic 1.1rem var(--font-heading);
  text-align: center;
}

#caption { bottom: 0.5rem }
#caption:empty { padding: 0 }
.welcome { top: 0.4rem; pointer-events: none }

/* Her reconstruction stays in the window while she times it, and the two pictures keep one scale. */
:root:has(.timing) { --pane: min(13rem, 45svh); scroll-padding-top: var(--pane) }
.dig:has(.timing) { height: auto; min-height: 100dvh }
.dig:has(.timing) .pane { min-height: var(--pane) }
.dig:has(.timing) .reconstruction { position: sticky; top: 0; z-index: 1 }

.timing {
  display: grid;
  grid-template-columns: minmax(0, 1fr) 22rem;
  gap: 0.5rem 1rem;
  padding: 0 1.25rem 0.5rem;
  background: var(--slate);
  font-size: 0.88rem;
}

/* Its words don't set its height, or the rows would shift under her hand as clashes come and go. */
.check { display: flex; flex-direction: column; gap: 0.35rem; min-height: 9.5rem; contain: size; outline: none; overflow-y: auto }
.clashes { display: grid; gap: 0.25rem; margin: 0; padding: 0 0 4px 4px; list-style: none }
.clashes li { display: flex; flex-wrap: wrap; align-items: center; gap: 0.25rem 0.75rem; margin: 0 }
.clashes [aria-pressed="true"] { box-shadow: inset 0 0 0 2px #ff4f93 }

.timeline {
  --thumb: 1rem;
  display: grid;
  grid-template-columns: auto minmax(0, 1fr) auto auto;
  align-content: start;
  align-items: center;
}

.timeline p { grid-column: 1 / -1; font-size: 0.8rem }
.ghost-row { display: contents }
.ghost-row button { touch-action: manipulation }
.start { display: flex; justify-content: space-between; gap: 0 0.6rem; margin-right: 1rem; line-height: 1.2 }
.start b { color: var(--bone); font-variant-numeric: tabular-nums }
.lane { position: relative; align-self: stretch; margin-right: 0.4rem }

.lane input {
  position: absolute;
  left: calc(var(--thumb) / -2);
  max-width: none;
  height: 100%;
  margin: 0;
  padding: 0;
  appearance: none;
  background: linear-gradient(#5a4d3e 0 0) center / calc(100% - var(--thumb)) 2px no-repeat;
  pointer-events: none;
}

.lane input::-webkit-slider-runnable-track { height: var(--thumb); background: none }
.lane input::-moz-range-track { background: none }
.lane input::-moz-range-progress { background: none }
.lane input::-webkit-slider-thumb { width: var(--thumb); height: var(--thumb); margin: 0; border-image: none }
.lane input::-moz-range-thumb { width: var(--thumb); height: var(--thumb) }

.line, .bar { position: absolute; height: 100%; touch-action: pan-y; user-select: none }
.line { cursor: pointer }
.bar { background: linear-gradient(currentColor 0 0) center / 100% 0.5rem no-repeat; cursor: grab }

/* The slider's knob sticks out past the start of a bar, and past either end of the line. */
.line::before, .bar::before { content: ""; position: absolute; inset: 0 calc(var(--thumb) / -2) }
.bar::before { right: 0 }

.now { position: absolute; height: 100%; border-left: 1px solid #f1e6d270; pointer-events: none }
.borrowed { position: absolute; top: -1px; color: var(--bone); font-size: 0.7rem; line-height: 1; white-space: nowrap; pointer-events: none }
.borrowed::before { content: "▼"; display: inline-block; width: 1em; margin-left: -0.5em; text-align: center }
.axis { position: relative; grid-column: 2; height: 1.1rem; margin-right: 0.4rem; color: var(--muted-foreground); font-size: 0.72rem }
.axis span { position: absolute; translate: -50% }

.report {
  display: flex;
  flex-wrap: wrap;
  gap: 0.35rem 1.5rem;
  margin: 0;
  padding: 0 1.25rem 0.7rem;
  background: var(--slate);
  font-size: 0.88rem;
  list-style: none;
}

.report li { margin: 0; padding-left: 0.5rem; border-left: 4px solid var(--rule) }
.report button { margin-left: 0.3rem }

dialog.guide { width: min(42rem, 94vw); max-width: none; background: var(--slate); color: var(--bone) }

.species {
  display: grid;
  grid-template-columns: repeat(auto-fit, minmax(7.5rem, 1fr));
  gap: 1rem;
  padding: 0;
  font-size: 0.85rem;
  list-style: none;
  text-align: center;
}

.species li { margin: 0 }
.species svg { width: 4.5rem; fill: #c2a981 }
.species strong { display: block; font: 1.15rem var(--font-heading) }
.lore { display: grid; gap: 0.5rem; padding: 0; list-style: none }
.lore strong { color: var(--ochre) }

/* On a narrow screen the page scrolls, with the tools and the question close under the rock. */
@media (max-width: 60rem) {
  .dig { height: auto; min-height: 100dvh }
  .masthead { gap: 0 0.2rem; padding: 0.3rem 0.3rem 0.2rem 0.9rem }
  .masthead h1 { font-size: 1.15rem }
  .masthead [role="tablist"] { order: 1; width: 100% }
  .shelves { gap: 0 }
  .rock { flex: 1 0 42svh }
  .desk { grid-template-columns: repeat(auto-fit, minmax(min(20rem, 100%), 1fr)); height: auto }
  .desk > section { height: 13.5rem; padding: 0.7rem 0.9rem }
  .desk > .lens { order: 1; grid-column: 1 / -1; flex-direction: row; gap: 1.25rem; height: auto }
  #lens-note { width: 12rem; text-align: left }
  .timing { grid-template-columns: minmax(0, 1fr) }
  .check { min-height: min(13rem, 50svh) }
  .transport { flex-wrap: wrap; gap: 0.5rem }
  .transport input { flex-basis: 40% }
  #caption, .welcome { font-size: 0.9rem }
}

@media (max-width: 40rem) {
  .legend { min-height: 4.6rem; padding-inline: calc(0.9rem - 6px) 0.9rem; font-size: 0.85rem }
  .rock { flex-grow: 0 }
  .timing { padding-inline: 0.9rem 0.4rem }
  .start { flex-direction: column; padding-block: 0.2rem }
  .desk > section { height: auto }
  .desk > section + section { border-top: 1px solid var(--rule); border-left: 0 }
}
