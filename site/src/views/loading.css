.refusals { display: flex; align-items: start; justify-content: space-between; gap: 1rem }
.refusals ul { min-width: 0; margin: 0; padding: 0; list-style: none; overflow-wrap: anywhere }
.refusals button { flex: none }

.welcome { gap: 1rem; width: 100%; max-width: 40rem; margin: 2rem auto; padding: 1.5rem }
.welcome h2 { font-size: 1.4rem }
.welcome > * { margin-block: 0 }
