svg { width: 100%; border-radius: 3px; background: #ffffff08; cursor: ew-resize; touch-action: pan-y }
path { fill: none; stroke: #9aa7bd }
rect { fill: #ffffff14; stroke: #ffffff70 }
