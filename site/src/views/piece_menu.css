small { margin-inline-start: auto; padding-inline-start: 1rem; color: var(--muted-foreground); white-space: nowrap }
