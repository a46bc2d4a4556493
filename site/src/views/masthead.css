/* The stripe is that of a sally, which is the woollen grip on a bell rope. */
.masthead {
  grid-area: masthead;
  display: flex;
  align-items: center;
  gap: 0.25rem;
  padding: 0.45rem 1rem calc(0.45rem + 5px);
  background:
    repeating-linear-gradient(120deg, #b3312c 0 14px, #f4ecdc 14px 28px, #23508f 28px 42px)
      bottom / 100% 5px no-repeat,
    var(--card);
}
h1 { display: flex; align-items: center; gap: 0.5rem; margin: 0; font-size: 1.25rem; white-space: nowrap }
h1 :global(svg) { color: var(--brass) }

.end { display: flex; align-items: center; gap: 0.25rem }

.title {
  flex: 0 1 26rem;
  min-width: 0;
  margin-inline: 0.75rem auto;
  border-color: transparent;
  background: none;
  box-shadow: none;
  font: italic 1.15rem var(--font-heading);
  text-overflow: ellipsis;
}
.title:hover, .title:focus { border-color: var(--input) }

@media (max-width: 40rem) {
  .masthead { padding-inline: 0.6rem }
  .title { margin-inline-start: 0; font-size: 1rem }
  .end { gap: 0 }
}
