.timeline {
  flex: 0 1 auto;
  min-height: 9rem;
  /* A scrollbar that came and went with the number of leads would move the page. */
  overflow: scroll auto;
  border: 1px solid var(--border);
  border-radius: var(--radius);
  background: var(--card);
  overflow-anchor: none;
  user-select: none;
}
#leads { display: flex; width: max-content }
#leads > * { flex: none }

.lead { display: flex; flex-direction: column; box-shadow: inset -1px 0 var(--border) }
header {
  display: flex;
  align-items: center;
  justify-content: center;
  height: 30px;
  font: italic 0.9rem var(--font-heading);
  color: var(--muted-foreground);
}
header button { display: grid; place-items: center; width: 1.6rem; height: 1.6rem; margin-right: -1rem; font-size: 0.7rem; opacity: 0.6 }
header button:hover { opacity: 1 }

footer {
  display: flex;
  flex-wrap: wrap;
  justify-content: center;
  gap: 0.3rem;
  margin-top: auto;
  padding: 0.45rem 0.3rem;
  border-top: 1px solid var(--border);
  background: var(--muted);
}
footer.pinned { position: sticky; bottom: 0 }

@media (max-width: 62rem) {
  .timeline { max-height: 55dvh }
}
