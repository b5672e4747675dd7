figure { display: grid; align-content: start; gap: 0.25rem; width: 100%; max-width: 32rem; margin: 0 auto }
svg { width: 100% }

line { stroke: var(--border) }
text { font-size: 12px; fill: var(--muted-foreground); dominant-baseline: central }

.area { fill: var(--blackout); opacity: 0.16 }
.edge { fill: none; stroke: var(--mark); stroke-width: 1.6; stroke-linejoin: round }
.marked::before { margin-inline-end: 0.25em }

.dot {
  fill: var(--warning);

  &.dropped { fill: var(--destructive) }
  &.held { fill: var(--success) }
  circle { stroke: var(--card); stroke-width: 1.5 }
  text { font-weight: 700; fill: inherit }
}
