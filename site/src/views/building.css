svg { width: 100%; overflow: visible }

.skyline { fill: #141c2d }
.tower { fill: #232e47 }
.ground { stroke: #35425f }
.riser { fill: var(--mark) }
.panes { fill: #111828 }
.lights { fill: #ffe9a8; filter: drop-shadow(0 0 3px #ffd24aa0) }

.source {
  fill: none;
  stroke: #566482;
  stroke-width: 1.6;
  stroke-linecap: round;
  stroke-linejoin: round;

  &.called { stroke: var(--cranking) }
  &.feeding { stroke: #ffe9a8 }
  text { font-size: 10px; fill: #9aa7bd; stroke: none; text-anchor: middle }
}
