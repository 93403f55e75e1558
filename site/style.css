@import "stet/look";

@palette { color: #e0a458; gray: warm }

:root {
  --font-heading: "Iowan Old Style", "Palatino Linotype", Palatino, Georgia, "Liberation Serif", serif;
  --ink: #1b1713;
  --slate: #26201a;
  --rule: #3d342a;
  --bone: #f1e6d2;
  --ochre: #eab469;
}

body { background: var(--ink) }

.dig {
  display: flex;
  flex-direction: column;
  height: 100dvh;
  min-height: 38rem;
  background: var(--ink);
  color: var(--bone);
}

.masthead {
  display: flex;
  flex-wrap: wrap;
  align-items: center;
  gap: 0.25rem 2rem;
  padding: 0.5rem 1.25rem;
}

.masthead h1 { margin: 0; font-size: 1.55rem; font-weight: 500 }

.study { display: flex; flex: 1; flex-direction: column; min-height: 0 }

.rock { position: relative; flex: 1; min-height: 16rem }

.rock canvas {
  position: absolute;
  width: 100%;
  height: 100%;
  cursor: grab;
  touch-action: none;
  outline-offset: -2px;
}

#overview { flex: none; width: 100%; height: 2.5rem; cursor: ew-resize; touch-action: none }
