.calling { display: grid; grid-template-columns: auto minmax(0, 1fr); align-items: start; gap: 0 0.6rem }
span { padding-block: 0.3rem; color: var(--muted-foreground); font-size: 0.85rem; line-height: 1.4 }
b { color: var(--foreground) }

@media (max-width: 40rem) {
  .calling { grid-template-columns: minmax(0, 1fr) }
}
