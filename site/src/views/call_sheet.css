header { display: flex; align-items: center; justify-content: space-between; gap: 0.5rem }
h3 { overflow-wrap: anywhere }
strong { font-size: 0.85rem; color: var(--destructive) }
strong.approved { color: var(--success) }
#calling b { display: block; font-family: var(--font-rows); color: var(--foreground) }

.part { break-after: avoid }
.part th { position: static }
h4 { margin: 0; font: italic 700 1.15em var(--font-heading); color: var(--foreground) }

.figures { font-family: var(--font-rows); white-space: nowrap }
.figures small { color: var(--muted-foreground) }

dl { display: grid; grid-template-columns: auto 1fr; gap: 0.15rem 0.75rem; margin: 0; font-size: 0.8rem }
dt { color: var(--muted-foreground) }
dd { margin: 0; font-family: var(--font-rows); overflow-wrap: anywhere }

.call-sheet :global(table) { width: 100% !important; min-width: 0 !important; table-layout: auto !important }
.call-sheet :global(:is(th, td)) { width: auto !important; white-space: normal }

/* A line is two rows of figures and about 16em of other things, so the type shrinks until that fits. */
@media screen {
  .call-sheet { --row-background: var(--card); container-type: inline-size }
  .call-sheet :global(table) { font-size: min(0.8rem, 100cqw / (16 + 1.2 * var(--bells))) }
  .call-sheet :global(:is(th, td)) { padding-inline: 0.25em; font-size: inherit }
  .figures small { display: block; font-size: inherit }
}

@media print {
  button { display: none }
  .call-sheet h3 { font-size: 22pt }
  /* The table's box would stick out past the edges of the paper. */
  .call-sheet > :global(div) { margin-inline: 0; padding-inline: 0 }
  .call-sheet :is(p, strong) { font-size: 12pt }
  .call-sheet :global(:is(th, td)) {
    padding-inline: 0.375em;
    font-size: min(12pt, 100vw / (24 + 1.45 * var(--bells)));
  }
  .figures { letter-spacing: 0.12em }
  .figures small { font-size: 0.8em }
}
