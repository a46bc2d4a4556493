.swaps { position: relative; height: 1.85rem }
svg, .pairs { position: absolute; inset: 0; width: 100%; height: 100% }
path { fill: none; stroke-width: 2.5; vector-effect: non-scaling-stroke; transition: d 0.2s }

.pairs { display: flex }
button { flex: 1; min-width: 0; min-height: 0; padding: 0; border-radius: 0.4rem; background: none }
button[aria-pressed="false"] { background: radial-gradient(var(--input) 1px, transparent 1.8px) }
button:hover { background: color-mix(in srgb, var(--blue-line) 22%, transparent) }
