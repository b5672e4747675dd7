@import "stet/look";

@palette { color: #f2b01e; gray: cool; buttons: ink }

:root {
  --radius: 8px;
  --night: #0d131f;
  --background: light-dark(#f7f9fc, #121927);
  --sidebar: light-dark(#eff2f7, #0f1522);
  --card: light-dark(#ffffff, #182031);
  --popover: light-dark(#ffffff, #1b2437);

  /* Nigeria's wires are red, yellow and blue, so the stages keep clear of those colors. */
  --l1: light-dark(#d6362f, #ff6b62);
  --l2: light-dark(#b98500, #ffd24a);
  --l3: light-dark(#1f6fe0, #5aa7ff);
  --sag: #f0915a;
  --blackout: #66738f;
  --cranking: #a287f4;
  --transfer: #ee7fc0;
  --recovery: #45c5a6;
}

/* Each of these classes sets the color that a mark is drawn in. */
.wire-l1 { --mark: var(--l1) }
.wire-l2 { --mark: var(--l2) }
.wire-l3 { --mark: var(--l3) }
.stage-sag { --mark: var(--sag) }
.stage-blackout { --mark: var(--blackout) }
.stage-cranking { --mark: var(--cranking) }
.stage-transfer { --mark: var(--transfer) }
.stage-recovery { --mark: var(--recovery) }

body { font-variant-numeric: tabular-nums }

.app.dropping::after {
  content: "Drop captures to load them";
  position: fixed;
  inset: 0;
  z-index: 10;
  display: grid;
  place-items: center;
  background: #0d131fd9;
  font-size: 1.5rem;
  color: white;
  pointer-events: none;
}

.shelves { display: flex; width: 100% }
.shelves button { flex: 1 }

.masthead {
  display: flex;
  flex-wrap: wrap;
  align-items: center;
  gap: 0.5rem 0.75rem;
  padding: 0.6rem 1.25rem;
  background: var(--night);
  color: var(--foreground);

  > svg { width: 1.75rem; height: 1.75rem; color: #ffd24a }
  hgroup { flex: 1 1 14rem }
  h1 { font-size: 1.1rem }
  p { margin: 0; font-size: 0.8rem }
}

.workbench {
  display: grid;
  grid-template-columns: 18rem minmax(0, 1fr);
  align-items: start;

  > aside {
    position: sticky;
    top: 0;
    display: grid;
    align-content: start;
    gap: 0.75rem;
    height: 100dvh;
    padding: 0.75rem;
    overflow-y: auto;
    border-right: 1px solid var(--border);
    background: var(--sidebar);
  }

  > main {
    display: grid;
    grid-template-columns: minmax(0, 1fr);
    gap: 1rem;
    width: 100%;
    max-width: 100rem;
    margin-inline: auto;
    padding: 1rem 1.25rem 4rem;
  }
}

.pair {
  display: grid;
  grid-template-columns: repeat(auto-fit, minmax(min(24rem, 100%), 1fr));
  gap: 1rem;
}

.panel {
  --surface: var(--card);
  display: grid;
  grid-template-columns: minmax(0, 1fr);
  align-content: start;
  gap: 0.6rem;
  padding: 1rem;
  border: 1px solid var(--border);
  border-radius: 12px;
  background: var(--card);

  h2 { font-size: 1.05rem }
  > header { display: flex; flex-wrap: wrap; align-items: center; justify-content: space-between; gap: 0.5rem }
}

/* A table takes the color of the panel that it's in. */
main tr:not(:hover), main thead tr { --row-background: var(--surface) }

main p.alert { margin-block: 0 }
.footnote { margin: 0; font-size: 0.8rem; color: var(--muted-foreground) }

.marked::before {
  content: "";
  display: inline-block;
  width: 0.65em;
  height: 0.65em;
  margin-inline-end: 0.5em;
  border-radius: 2px;
  background: var(--mark);
}

@media (width < 60rem) {
  .workbench {
    grid-template-columns: minmax(0, 1fr);

    > aside { position: static; height: auto; border-right: 0; border-bottom: 1px solid var(--border) }
    > main { padding-inline: 0.75rem }
  }
}
