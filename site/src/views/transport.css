.transport { display: flex; flex-wrap: wrap; align-items: center; gap: 0.5rem 0.7rem }
.group { display: flex; align-items: center; gap: 0.25rem }
.play { width: 5.8rem; border-radius: 2rem }

.bells { display: flex; max-width: 17.5rem }
.bell { flex: 0 1 auto; width: 2.2rem; min-width: 0; height: 2.4rem; padding: 0.1rem; color: #d9ae4e; background: none }
.bell:hover { color: #e8c470 }
.bell[aria-pressed="true"] { color: #2a6fd0 }
.bell svg { display: block; width: 100%; height: auto; fill: currentColor; transform-origin: 50% 10%; transition: rotate 0.5s }
.bell.sounding svg { rotate: 24deg; filter: brightness(1.15); transition-duration: 0.07s }
.bell circle { fill: var(--muted-foreground) }
.bell text { fill: #33260a; font: 700 14px var(--font-sans); text-anchor: middle }
.bell[aria-pressed="true"] text { fill: white }

.readout { display: flex; flex: 1 0 12rem; align-items: center; gap: 0.6rem }
.readout > div { display: grid; line-height: 1.25; font-variant-numeric: tabular-nums; white-space: nowrap }
small { color: var(--muted-foreground) }
q {
  padding: 0.2rem 0.6rem;
  border-radius: 1rem 1rem 1rem 0.15rem;
  background: var(--call, var(--belfry));
  color: white;
  font: italic 700 1rem var(--font-heading);
  quotes: none;
  white-space: nowrap;
}

.pace { display: flex; align-items: center; gap: 0.5rem; font-size: 0.85rem; font-weight: normal }
.pace input { width: 5rem }
