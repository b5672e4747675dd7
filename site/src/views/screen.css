.screen { display: grid; grid-template-columns: 60px minmax(0, 1fr); align-content: start; row-gap: 0.4rem }

#plot { width: 100%; cursor: grab; touch-action: pan-y; user-select: none }

.cursor {
  cursor: ew-resize;
  outline: none;

  line { stroke: white; stroke-dasharray: 4 3 }
  text { font-size: 12px; font-weight: 700; fill: #0d131f; text-anchor: middle; dominant-baseline: central }
  .reach { fill: transparent }
  .flag { fill: white }

  &:hover line, &:focus-visible line { stroke-dasharray: none }
  &:focus-visible .flag { fill: #ffd24a }
}

.playhead { stroke: #ffe9a8; stroke-width: 1.5; pointer-events: none }
