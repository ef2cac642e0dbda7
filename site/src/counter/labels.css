text { text-anchor: middle; dominant-baseline: central; fill: var(--ink); user-select: none }
.number { font-weight: 700; font-variant-numeric: tabular-nums }
.total { font-family: var(--font-heading); font-size: 19px }
.name { font-size: 14px }
.rim { fill: none; stroke: #b9793a; stroke-width: 6.6 }
.swatch { fill: none; stroke-width: 4.6 }

.in-hole { transition: opacity 0.25s }
:global(.frying) .in-hole { opacity: 0; transition: none }

.label { cursor: pointer; outline: none; -webkit-tap-highlight-color: transparent }
.target { fill: transparent }
.frame { fill: none; stroke-width: 2 }
.shown .frame { fill: #fff; stroke: #e7a9b9 }
.label[aria-pressed="true"] .frame { fill: #fff; stroke: var(--berry) }
.label:focus-visible .frame { stroke: var(--ink); stroke-width: 3 }
