.halo, .shaft, .spark { fill: none; stroke-linecap: round }
.halo { stroke: #fff }
.shaft { stroke: var(--ink) }
.head, .order circle { fill: var(--ink); stroke: #fff; stroke-width: 3; stroke-linejoin: round; paint-order: stroke }
.order text { font-size: 13px; font-weight: 700; text-anchor: middle; dominant-baseline: central; fill: #fff }

/* The spark is one very short dash of the arrow's own path. */
.spark { stroke: #ff4f8b; stroke-dasharray: 0.1 200; animation: slide 1.5s ease-in-out infinite }

@keyframes slide {
  to { stroke-dashoffset: -99 }
}

@media (prefers-reduced-motion: reduce) {
  .spark { display: none }
}
