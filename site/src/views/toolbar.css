.toolbar { display: flex; flex-wrap: wrap; align-items: center; gap: 0.5rem }

.counter { display: flex; align-items: center; gap: 0.35rem; margin-inline-start: auto; font-size: 0.85rem }
