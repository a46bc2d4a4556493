.verdict {
  --tone: var(--destructive);
  display: flex;
  flex-wrap: wrap;
  align-items: center;
  gap: 0.5rem 2rem;
}
.verdict.approved { --tone: var(--success) }

.seal { display: flex; align-items: center; gap: 0.75rem; margin-inline-end: auto }
.seal > :global(svg) {
  box-sizing: content-box;
  width: 1.5rem;
  height: 1.5rem;
  padding: 0.6rem;
  border-radius: 50%;
  background: var(--tone);
  color: var(--background);
  transition: background 0.3s;
}
.approved .seal > :global(svg) { animation: swing 0.9s ease-out }
h2 { margin: 0; font-size: 1.45rem; line-height: 1.15; color: var(--tone) }
p { margin: 0; color: var(--muted-foreground); font-size: 0.85rem }

.condition { display: flex; gap: 0.5rem; min-width: 11rem; line-height: 1.35 }
.condition > :global(svg) { flex: none; margin-top: 0.15rem; color: var(--destructive) }
.condition.met > :global(svg) { color: var(--success) }
.condition > div { display: grid }
small { color: var(--muted-foreground); font-size: 0.8rem }

.last-row { font-size: 0.8rem }
.last-row b { padding-inline: 0.08em; font-family: var(--font-rows); color: var(--success) }
.last-row b.astray { color: var(--destructive); text-decoration: underline }

@media (max-width: 40rem) {
  .verdict { column-gap: 0.5rem }
  .seal { width: 100% }
  .condition { flex: 1 1 auto; min-width: 0; font-size: 0.9rem; white-space: nowrap }
}
