text { font-size: 11px; fill: #9aa7bd; dominant-baseline: central }

.gutter text { text-anchor: end }
.gutter .caption { text-anchor: middle }
.gutter .wire { font-size: 13px; font-weight: 700; fill: var(--mark) }

.axis line { stroke: #ffffff12 }
.axis text { text-anchor: middle }

.wash { fill: var(--mark); opacity: 0.08 }
.ribbon { fill: var(--mark); cursor: pointer }
.stage text { font-size: 12px; font-weight: 650; fill: #0d131f; text-anchor: middle; pointer-events: none }
.stage-blackout text { fill: white }

.waves path { fill: var(--mark); fill-opacity: 0.55; stroke: var(--mark); stroke-linejoin: round }
.waves.overlaid path { fill-opacity: 0.25 }
.waves.as-lines path { fill: none; stroke-width: 1.4 }

.steps { fill: none; stroke: var(--mark, #e8eefc); stroke-width: 1.5 }
.band { fill: #ffffff10 }
.floor { stroke: #ffffff28 }
pattern path { stroke: #ffffff20 }

.warning-text { font-size: 12px; text-anchor: middle; paint-order: stroke; stroke: #0d131fcc; stroke-width: 3px }

.signal { fill: var(--mark); fill-opacity: 0.3; stroke: var(--mark); stroke-width: 1.2 }
