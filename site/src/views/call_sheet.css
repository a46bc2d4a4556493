header { display: flex; align-items: center; justify-content: space-between; gap: 0.5rem }
h3 { overflow-wrap: anywhere }
strong { font-size: 0.85rem; color: var(--destructive) }
strong.approved { color: var(--success) }
#calling b { font-family: var(--font-rows); color: var(--foreground) }

.part { break-after: avoid }
.part th { position: static }
h4 { margin: 0; font: italic 700 1.15em var(--font-heading); color: var(--foreground) }

.figures { font-family: var(--font-rows); white-space: nowrap }
.figures small { color: var(--muted-foreground) }

dl { display: grid; grid-template-columns: auto 1fr; gap: 0.15rem 0.75rem; margin: 0; font-size: 0.8rem }
dt { color: var(--muted-foreground) }
dd { margin: 0; font-family: var(--font-rows); overflow-wrap: anywhere }

@media screen {
  .call-sheet { --row-background: var(--card) }
  .call-sheet :global(table) { width: 100% !important; min-width: 0 !important; table-layout: auto !important }
  .call-sheet :global(:is(th, td)) { width: auto !important; padding-inline: 0.3rem; font-size: 0.8rem; white-space: normal }
}

@media print {
  button { display: none }
  .call-sheet h3 { font-size: 22pt }
  .call-sheet :is(p, strong), .call-sheet :global(:is(th, td)) { font-size: 12pt }
  .figures { letter-spacing: 0.12em }
}
