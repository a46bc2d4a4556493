@import "stet/look";

@palette { color: #23508f; gray: warm }

:root {
  --font-heading: "Iowan Old Style", "Palatino Linotype", Palatino, Georgia, "Liberation Serif", serif;
  --font-rows: ui-monospace, Menlo, Consolas, "DejaVu Sans Mono", monospace;
  --paper: light-dark(#f7f2e8, #161718);
  --belfry: #16233a;
  --brass: light-dark(#b07d1a, #e0b455);
  --blue-line: light-dark(#2b7de9, #6db3ff);
}

body { background: var(--paper) }

.app {
  display: grid;
  grid-template: "masthead masthead" auto "main side" minmax(0, 1fr) / minmax(0, 1fr) auto;
  height: 100dvh;
}

.app > main {
  grid-area: main;
  display: flex;
  flex-direction: column;
  gap: 0.65rem;
  padding: 0.75rem 1rem;
  overflow-y: auto;
}

/* The stripe is that of a sally, which is the woollen grip on a bell rope. */
.masthead {
  grid-area: masthead;
  display: flex;
  align-items: center;
  gap: 0.25rem;
  padding: 0.45rem 1rem calc(0.45rem + 5px);
  background:
    repeating-linear-gradient(120deg, #b3312c 0 14px, #f4ecdc 14px 28px, #23508f 28px 42px)
      bottom / 100% 5px no-repeat,
    var(--card);
}
.masthead h1 { display: flex; align-items: center; gap: 0.5rem; margin: 0; font-size: 1.25rem; white-space: nowrap }
.masthead h1 svg { color: var(--brass) }

@keyframes swing {
  20% { rotate: 22deg }
  45% { rotate: -16deg }
  70% { rotate: 8deg }
}

@media (prefers-reduced-motion: reduce) {
  * { animation: none !important; transition: none !important }
}
