.marks { pointer-events: none }
.gold { fill: #ffd23f; stroke: #fff; stroke-width: 2 }
.triangle { fill: var(--ink) }

.legend { display: grid; justify-items: center; color: var(--faint-ink) }
.legend p { grid-area: 1 / 1; display: flex; gap: 6px; align-items: center; margin: 0 }
.away { visibility: hidden }

.changes rect { fill: var(--loss); stroke: #fff; stroke-width: 2 }
.changes .gains rect { fill: var(--gain) }
.changes text { font-size: 13px; font-weight: 700; text-anchor: middle; dominant-baseline: central; fill: #fff }
