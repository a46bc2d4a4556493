.guide { width: min(40rem, 100vw - 2rem); max-width: none }
h2 { font: 700 1.4rem var(--font-heading); outline: none }
h3 { font: 700 1.15rem var(--font-heading) }
code { white-space: nowrap }
.terms { display: grid; grid-template-columns: auto 1fr; gap: 0.5rem 1rem; font-size: 0.9rem }
dt { font: italic 700 1rem var(--font-heading); color: var(--foreground) }
dd { margin: 0 }
.link { font-size: inherit }
