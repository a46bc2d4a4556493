#tray {
  display: flex;
  flex: 1 1 18rem;
  align-items: center;
  gap: 0.5rem;
  min-height: 2.4rem;
  border-radius: 1.2rem;
}
#tray.bin { outline: 1.5px dashed var(--input); outline-offset: 1px }
#tray.aimed { outline-color: var(--destructive); background: var(--destructive-soft) }
.hints { flex: 1; display: grid; align-items: center }
small { grid-area: 1 / 1; color: var(--muted-foreground); line-height: 1.2 }
.spacer { visibility: hidden }

.token {
  display: flex;
  flex: none;
  align-items: center;
  justify-content: center;
  gap: 0.1rem;
  width: 5rem;
  height: 2rem;
  padding: 0 0.3rem 0 0;
  border-radius: 1rem;
  background: var(--call);
  color: white;
  font-size: 0.85rem;
  font-weight: 600;
  box-shadow: 0 1px 3px rgb(0 0 0 / 0.3);
  cursor: grab;
  touch-action: none;
  user-select: none;
}
.token :global(svg) { opacity: 0.7 }

.in-hand {
  position: fixed;
  z-index: 10;
  padding: 0;
  translate: -50% -110%;
  rotate: -5deg;
  box-shadow: 0 8px 18px rgb(0 0 0 / 0.35);
  pointer-events: none;
}
