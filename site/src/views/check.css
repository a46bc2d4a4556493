ul { display: grid; gap: 0.3rem; margin: 0; padding: 0; list-style: none; font-size: 0.9rem }
li { padding: 0.35rem 0.7rem; border-radius: var(--radius); background: var(--destructive-soft) }
.link { color: var(--destructive); font-size: inherit }
