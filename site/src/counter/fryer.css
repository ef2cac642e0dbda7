.steel { stroke: #8f97a3; stroke-width: 1 }
.feet { stroke: #3d4149; stroke-width: 7; stroke-linecap: round }

.mesh { stroke: #6b4a1c; stroke-opacity: 0.5; stroke-width: 1 }
.wire { fill: none; stroke: #5f6672; stroke-width: 4.5; stroke-linecap: round }
.gleam { stroke: #eef1f5; stroke-width: 2.2 }
.grip { fill: var(--berry) }
.eye { fill: #fff }

.gauge, .dial { fill: #2f333a }
text { font-size: 11px; font-weight: 700; text-anchor: middle; dominant-baseline: central; fill: #ffb347; user-select: none }
.pointer { stroke: #fff; stroke-width: 2; stroke-linecap: round }
.lamp { fill: #3aa76d; stroke: #5f6672 }
.hot .lamp { fill: #ff4d2e }

.bubble {
  fill: #fff3c455;
  stroke: #fff7d9;
  stroke-width: 1.2;
  transform-box: fill-box;
  transform-origin: center;
}

/* The oil is still until there's something in it, so that nothing moves while someone reads. */
.hot .bubble { animation: bubble 0.7s ease-out infinite }

@keyframes bubble {
  from { scale: 0.2; opacity: 1 }
  to { scale: 2; opacity: 0.1 }
}
