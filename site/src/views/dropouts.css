.named { display: inline-flex; align-items: center; gap: 0.6rem; white-space: normal; line-height: 1.3 }
.named small { display: block; white-space: nowrap; font-weight: 400; color: var(--muted-foreground) }
.number-tag { flex: none; min-width: 1.1em; font-size: 0.8rem; font-weight: 700; color: var(--muted-foreground) }
.buttons { display: inline-flex; gap: 0.5rem }

.beside { display: grid; grid-template-columns: minmax(0, 1fr); gap: 1rem 1.5rem }

@media (width >= 84rem) {
  .beside { grid-template-columns: minmax(40rem, 4fr) minmax(0, 3fr) }
}
