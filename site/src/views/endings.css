ul { display: grid; gap: 0.4rem; margin: 0; padding: 0; list-style: none }

.ending {
  display: grid;
  grid-template-columns: 1fr auto;
  gap: 0.35rem 0.5rem;
  width: 100%;
  padding: 0.55rem 0.7rem;
  border: 1px solid var(--border);
  border-radius: var(--radius);
  font-size: 0.85rem;
  text-align: start;
}
.ending:hover { border-color: var(--success); background: var(--success-soft) }
.length { font-weight: 600; color: var(--success) }

.route { grid-column: 1 / -1; display: flex; flex-wrap: wrap; gap: 0.25rem }
.route:empty { display: none }
.calls { display: flex; flex-wrap: wrap; gap: 1px; border-radius: 0.7rem; overflow: hidden }
.calls > span { padding: 0.1rem 0.5rem; background: var(--accent); font-size: 0.78rem }
.calls > [data-call] { background: var(--call); color: white; font-weight: 600 }
.position { color: var(--position) }
