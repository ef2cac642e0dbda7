.scroller { overflow-x: auto }
.counter { display: block; max-width: none }
.doughnut { pointer-events: none; transition: opacity 0.2s }
.counter:not(.frying) .bystander { opacity: 0.45 }
.tray { fill: var(--tray); stroke: var(--tray-edge); stroke-width: 1.5 }

.grouping { display: flex; gap: 10px; align-items: center; min-width: 0; font-weight: 600 }
.grouping span { white-space: nowrap }
.grouping button { display: block; flex: none; max-width: min(12rem, 28vw); overflow: hidden; text-overflow: ellipsis }
.grouping button[aria-pressed="true"] { color: #fff; background: var(--ink) }

.more { margin: 0; text-align: right; color: var(--berry) }
