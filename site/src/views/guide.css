.guide { display: grid; grid-template-columns: minmax(0, 1fr); gap: 0.75rem }
.guide, p, dt, dd { font-size: 0.875rem }
.guide > :global(*) { margin-block: 0 }
header { display: flex; align-items: center; justify-content: space-between }
h3 { padding-top: 0.5rem }

dl { display: grid; grid-template-columns: auto 1fr; gap: 0.4rem 1rem; margin: 0 }
dt { font-weight: 600; color: inherit }
dd { margin: 0 }
