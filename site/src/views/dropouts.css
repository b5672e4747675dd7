.named { display: inline-flex; align-items: center; gap: 0.6rem; white-space: normal; overflow-wrap: anywhere }
.named small { margin-inline-start: 0.5em; white-space: nowrap; color: var(--muted-foreground) }
.number-tag { flex: none; min-width: 1.1em; font-size: 0.8rem; font-weight: 700; color: var(--muted-foreground) }

.beside { display: grid; grid-template-columns: minmax(0, 1fr); gap: 1rem 1.5rem }

@media (width >= 83rem) {
  .beside { grid-template-columns: minmax(41rem, 2fr) minmax(0, 1fr) }
}
