.round-table { width: var(--table-size, 7.5rem); height: auto; flex: none }
.top { fill: var(--wood); stroke: var(--wood-edge); stroke-width: 2 }
text { text-anchor: middle; dominant-baseline: central }

.plate circle { fill: var(--tint); stroke: var(--rim); stroke-width: 2 }
.plate text { fill: var(--ink); font-weight: 700 }
.bare circle { fill: none; stroke: var(--ink); stroke-width: 1.2; stroke-dasharray: 3 3 }
