input { min-width: 0; min-height: 1.6rem; padding: 0 0.35rem; font: 0.78rem var(--font-rows) }
small { grid-column: 1 / -1; order: 1; padding-block: 0.2rem; color: var(--destructive) }
