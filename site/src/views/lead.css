svg { display: block; margin-bottom: 6px; max-width: none; overflow: visible }

path {
  fill: none;
  stroke-linecap: round;
  stroke-linejoin: round;
  transition: d 0.35s ease-out;
}
.treble { stroke: var(--brass); stroke-width: 1.5; opacity: 0.6 }
.former { stroke: var(--blue-line); stroke-width: 1.5; stroke-dasharray: 2 4 }
.trace { stroke: var(--blue-line); stroke-width: 4; opacity: 0.4 }
.rung { stroke: var(--blue-line); stroke-width: 7; opacity: 0.35; transition: none }
.tracer { fill: light-dark(#ffd970, #6b5210); stroke: var(--brass); transition: cx 0.15s, cy 0.15s }

.line { cursor: pointer }
.line:hover rect { stroke: var(--input) }
.line.current rect { stroke: var(--brass); stroke-width: 1.5 }
rect { fill: transparent; transition: fill 0.25s }
text { font-family: var(--font-rows) }
.bells { font-size: 13px; text-anchor: middle; fill: var(--foreground) }
.count { font-size: 9px; text-anchor: end; fill: var(--muted-foreground) }
.twin { font-size: 9px; fill: var(--destructive) }
.carried text { opacity: 0.45 }

.looped rect { fill: color-mix(in srgb, var(--brass) 16%, transparent) }
.looped .count { fill: var(--foreground); font-weight: 700 }
.repeated rect { fill: color-mix(in srgb, var(--destructive) 12%, transparent) }
.repeated .bells { fill: var(--destructive); font-weight: 700 }
.home rect { fill: color-mix(in srgb, var(--success) 18%, transparent) }
.home .bells { fill: var(--success); font-weight: 700 }

/* A rule across the lead shows where a call takes effect. */
line { stroke: var(--input); stroke-dasharray: 2 3 }
line[data-call] { stroke: var(--call); stroke-width: 2; stroke-dasharray: none }
