.toolbar { display: flex; flex-wrap: wrap; align-items: center; gap: 0.5rem }

.counter { display: flex; align-items: center; gap: 0.35rem; margin-inline-start: auto }
.counter label { display: flex; align-items: center; gap: 0.35rem; font-size: 0.85rem; font-weight: normal }
.counter input { width: 2.9rem; min-height: 1.9rem; padding: 0; text-align: center }
