@import "stet/look";

@palette { color: #23508f; gray: warm }

:root {
  --font-heading: "Iowan Old Style", "Palatino Linotype", Palatino, Georgia, "Liberation Serif", serif;
  --font-rows: ui-monospace, Menlo, Consolas, "DejaVu Sans Mono", monospace;
  --paper: light-dark(#f7f2e8, #161718);
  --belfry: #16233a;
  --brass: light-dark(#b07d1a, #e0b455);
  --position: #fff0bd;
  --blue-line: light-dark(#2b7de9, #6db3ff);
}

[data-call="bob"] { --call: light-dark(#0f766e, #12857b) }
[data-call="single"] { --call: light-dark(#7c3fb0, #8d52c4) }

body { background: var(--paper) }

.app {
  display: grid;
  grid-template: "masthead masthead" auto "main side" minmax(0, 1fr) / minmax(0, 1fr) auto;
  height: 100dvh;
}

.app > main {
  grid-area: main;
  display: flex;
  flex-direction: column;
  gap: 0.65rem;
  padding: 0.75rem 1rem;
  overflow-y: auto;
}

@keyframes swing {
  20% { rotate: 22deg }
  45% { rotate: -16deg }
  70% { rotate: 8deg }
}

@media (prefers-reduced-motion: reduce) {
  * { animation: none !important; transition: none !important }
}

.side-panel {
  grid-area: side;
  width: clamp(23rem, 26vw, 30rem);
  padding: 0.5rem 1rem 1rem;
  overflow-y: auto;
  border-inline-start: 1px solid var(--border);
  background: var(--card);
}
.side-panel section { display: grid; grid-template-columns: minmax(0, 1fr); gap: 0.5rem; margin-top: 1rem }
.side-panel h3 { margin: 0; font: 700 1.1rem var(--font-heading) }
.side-panel p { margin: 0; color: var(--muted-foreground); font-size: 0.85rem; line-height: 1.4 }

/* With no room beside the timeline, the panel goes under it and the whole page scrolls. */
@media screen and (max-width: 62rem) {
  .app { display: block; height: auto }
  .app > main { padding-inline: 0.6rem; overflow: visible }
  .side-panel { width: auto; min-height: 70dvh; border-inline-start: none; border-top: 1px solid var(--border) }
}

/* On paper there's only the call sheet. */
@media print {
  html, body { background: white }
  .app { display: block; height: auto }
  .app > :not(.side-panel), .side-panel [role="tablist"] { display: none !important }
  .side-panel { width: auto; padding: 0; overflow: visible; border: none; background: none }
}
