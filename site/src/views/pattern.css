/* On many bells the picture needs the room, so a field only opens out while it's being typed in. */
section { --field: 8rem }
section.many-bells { --field: 3.6rem }
.many-bells li :global(input:focus) { z-index: 1; justify-self: end; width: 15rem; max-width: none; background: var(--card) }

header { display: flex; align-items: center; justify-content: space-between; gap: 0.5rem }
select { width: auto; min-height: 1.9rem; padding-block: 0 }
.segmented { display: flex }
.segmented button { flex: 1; padding-inline: 0.3rem; font-size: 0.85rem }

.places { display: flex; margin: 0 calc(var(--field) + 1.9rem) -0.4rem 2.2rem; font-size: 0.65rem; color: var(--muted-foreground) }
.places span { flex: 1 1 0; min-width: 0; text-align: center }

ol { margin: 0; padding: 0; list-style: none }
li {
  display: grid;
  grid-template-columns: 2rem minmax(0, 1fr) var(--field) 1.5rem;
  align-items: center;
  column-gap: 0.2rem;
  margin: 0;
  border-radius: 0.35rem;
}
li.altered { background: color-mix(in srgb, var(--call) 18%, transparent) }

.step { display: flex; align-items: center; gap: 2px; padding-left: 2px; font: 0.7rem var(--font-rows); color: var(--muted-foreground) }
.step i { flex: none; width: 6px; height: 6px; border-radius: 50%; background: var(--call) }
.remove { display: grid; place-items: center; height: 1.6rem; padding: 0; color: var(--muted-foreground) }
.remove:hover { color: var(--destructive) }

.notation { display: grid; gap: 0.3rem; padding-bottom: 2.5rem }
