.instant { display: grid; align-content: start; gap: 0.6rem; font-size: 0.85rem }
.readings { display: grid; grid-template-columns: minmax(0, 1fr); align-content: start; gap: 0.35rem }

ul { margin: 0; padding: 0; list-style: none }
li { margin: 0 }

.now {
  display: flex;
  justify-content: space-between;
  margin: 0;
  padding-top: 0.4rem;
  border-top: 1px solid #ffffff1c;

  span { color: var(--muted-foreground) }
}

.wires li { display: grid; grid-template-columns: 2.4rem 3rem 1fr; text-align: end }
.wires .marked { text-align: start }

/* Its height is fixed, so that the page doesn't move as it fills. */
.dropouts { height: 7.6rem; overflow-y: auto; font-size: 0.78rem; color: var(--destructive) }
.dropouts li { overflow: hidden; text-overflow: ellipsis; white-space: nowrap }

@container scope (width < 46rem) {
  .instant { grid-template-columns: minmax(0, 13rem) minmax(11rem, 1fr); gap: 1rem }
}
