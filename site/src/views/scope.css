.scope {
  --surface: var(--night);
  container: scope / inline-size;
  display: grid;
  grid-template-columns: minmax(0, 1fr);
  gap: 0.6rem;
  padding: 0.75rem;
  border: 1px solid var(--border);
  border-radius: 12px;
  background: var(--night);
  color: var(--foreground);
}

.toolbar { display: flex; flex-wrap: wrap; align-items: center; gap: 0.4rem; font-size: 0.85rem }
.toolbar label { margin-inline: 0.5rem; font-size: inherit }
.apart { margin: 0 0 0 auto; color: var(--muted-foreground) }
.apart strong { font-size: 1.15rem; color: var(--foreground) }
.hint { margin: 0; font-size: 0.78rem; color: var(--muted-foreground) }
.replay { min-width: 5.5rem; background: #ffd24a; color: var(--night) }

.displays { display: grid; grid-template-columns: minmax(0, 1fr) 11.5rem; gap: 1rem }

@container scope (width < 46rem) {
  .displays { grid-template-columns: minmax(0, 1fr) }
}
