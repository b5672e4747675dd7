.guide { display: grid; grid-template-columns: minmax(0, 1fr); gap: 0.75rem; font-size: 0.9rem }
header { display: flex; align-items: center; justify-content: space-between }
h3 { margin-top: 0.5rem }

dl { display: grid; grid-template-columns: auto 1fr; gap: 0.4rem 1rem; margin: 0 }
dt { font-weight: 600; color: inherit }
dd { margin: 0 }
