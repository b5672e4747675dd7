.named { display: inline-flex; align-items: center; gap: 0.6rem; white-space: normal; overflow-wrap: anywhere }
.named small { margin-inline-start: 0.5em; white-space: nowrap; color: var(--muted-foreground) }
.number-tag { flex: none; min-width: 1.1em; font-size: 0.8rem; font-weight: 700; color: var(--muted-foreground) }
