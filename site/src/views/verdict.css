/* Only the window decides how tall this is. If its words did, a preview would move whatever the
   pointer was on. So nothing wraps, and where room is short, the type shrinks to fit the longest. */
.verdict {
  --tone: var(--destructive);
  --type: min(1rem, 2.4cqi);
  container-type: inline-size;
  display: grid;
  grid-template-columns: minmax(0, 1fr) auto auto;
  align-items: center;
  gap: 0.5rem min(2rem, 2%);
  white-space: nowrap;
}
.verdict.approved { --tone: var(--success) }

.seal { position: relative; display: flex; align-items: center; gap: 0.75rem }
.seal > :global(svg) {
  flex: none;
  box-sizing: content-box;
  width: 1.5rem;
  height: 1.5rem;
  padding: 0.6rem;
  border-radius: 50%;
  background: var(--tone);
  color: var(--background);
  transition: background 0.3s;
}
.approved .seal > :global(svg) { animation: swing 0.9s ease-out }
h2 { margin: 0; font-size: 1.45rem; line-height: 1.15; color: var(--tone) }
p { margin: 0; color: var(--muted-foreground); font-size: calc(0.85 * var(--type)) }

.condition { display: flex; gap: 0.5rem; min-width: min(11rem, 26cqi); line-height: 1.35 }
.condition > :global(svg) { flex: none; margin-top: 0.15rem; color: var(--destructive) }
.condition.met > :global(svg) { color: var(--success) }
.condition > div { display: grid }
small { color: var(--muted-foreground) }
small, .last-row { font-size: calc(0.8 * var(--type)) }

.last-row b { padding-inline: 0.08em; font-family: var(--font-rows); color: var(--success) }
.last-row b.astray { color: var(--destructive); text-decoration: underline }

/* With no room beside the seal, the badge goes on it. */
@media not (23rem < width <= 40rem) {
  @container (width < 48rem) {
    .badge {
      position: absolute;
      inset: auto auto -0.45rem -0.3rem;
      padding: 0 0.25rem;
      background: var(--card);
      font-size: 0.72rem;
      box-shadow: 0 0 0 1px var(--input);
    }
  }
}

@media (max-width: 40rem) {
  .verdict { --type: min(1rem, 3.85cqi); grid-template-columns: auto auto }
  .seal { grid-column: 1 / -1 }
  .condition { font-size: 0.9rem }
}

@media (max-width: 23rem) {
  .verdict { --type: 1rem; grid-template-columns: minmax(0, 1fr) }
}
