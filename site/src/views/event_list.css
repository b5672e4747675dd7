.events { display: grid; gap: 0.25rem; margin: 0; padding: 0; list-style: none }

.event-card {
  display: grid;
  grid-template-columns: minmax(0, 1fr);
  align-content: start;
  gap: 0.25rem;
  width: 100%;
  height: 100%;
  padding: 0.55rem 0.7rem;
  border: 1px solid transparent;
  border-radius: var(--radius);
  font-size: 0.875rem;
  text-align: start;

  &:hover { background: var(--secondary) }
  &[aria-current="true"] { border-color: var(--input); background: var(--card) }
}

.when { display: flex; justify-content: space-between; font-size: 0.8rem; color: var(--muted-foreground) }
.length { color: var(--foreground) }
.losses { display: flex; flex-wrap: wrap; justify-content: space-between; column-gap: 0.5rem; font-size: 0.75rem; color: var(--muted-foreground) }
.event-card .badge { justify-self: start }
.partial { color: var(--warning); font-weight: 600 }

.stage-bar {
  display: flex;
  height: var(--bar-height, 0.4rem);

  span { min-width: 1px; background: var(--mark) }
}

@media (width < 60rem) {
  .events { grid-auto-flow: column; grid-auto-columns: 16.5rem; overflow-x: auto }
}
