.scope {
  display: grid;
  grid-template-columns: minmax(0, 1fr);
  gap: 0.6rem;
  padding: 0.75rem;
  border: 1px solid var(--border);
  border-radius: 12px;
  background: var(--night);
  color: var(--foreground);
}

.toolbar { display: flex; flex-wrap: wrap; align-items: center; gap: 0.4rem; font-size: 0.85rem }
.screen { display: grid; grid-template-columns: 58px minmax(0, 1fr) }

#plot { width: 100%; user-select: none }
