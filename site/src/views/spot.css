.spot {
  display: flex;
  flex-wrap: wrap;
  place-content: center;
  gap: 0 0.3em;
  flex: 1 0 3rem;
  max-width: 5rem;
  height: 2rem;
  padding: 0;
  border: 1.5px dashed var(--input);
  border-radius: 1rem;
  color: var(--muted-foreground);
  font-size: 0.85rem;
  line-height: 1;
  transition: background 0.15s, opacity 0.15s;
}
.spot:hover { border-color: var(--foreground) }
.spot[data-call] {
  border: none;
  background: var(--call);
  color: white;
  font-weight: 600;
  box-shadow: 0 1px 3px rgb(0 0 0 / 0.3);
  cursor: grab;
  touch-action: none;
}
.spot.open:not([data-call]) { border-color: var(--blue-line); background: var(--selected) }
.spot.aimed { outline: 3px solid var(--blue-line); outline-offset: 1px }
.position { color: var(--position) }
.unrung { opacity: 0.4 }
