.field { position: relative; display: grid; grid-template-columns: minmax(0, 1fr) }
.field :global(input) { min-width: 0; min-height: 1.6rem; padding: 0 0.35rem; font: 0.78rem var(--font-rows) }
.field :global(textarea) {
  field-sizing: content;
  min-width: 0;
  min-height: 0;
  max-height: calc(8lh + 0.5rem + 2px);
  padding: 0.25rem 0.5rem;
  font: 0.85rem/1.4 var(--font-rows);
  resize: none;
}

/* The reason floats, since pushing things down would move a button that's halfway through a click. */
small {
  position: absolute;
  inset: calc(100% + 2px) 0 auto auto;
  z-index: 2;
  width: max-content;
  max-width: 17rem;
  padding: 0.3rem 0.5rem;
  border-radius: 0.35rem;
  background: var(--destructive-fill);
  color: var(--destructive-foreground);
  pointer-events: none;
}
:global(textarea) + small { max-width: 100%; overflow-wrap: anywhere }
