.vat { stroke: #8f97a3; stroke-width: 1 }
.wire { stroke: #a8640a; stroke-opacity: 0.13; stroke-width: 1.5 }

.bubble {
  fill: #fff3c455;
  stroke: #fff7d9;
  stroke-width: 1.2;
  transform-box: fill-box;
  transform-origin: center;
}

/* The oil is still until there's something in it, so that nothing moves while someone reads. */
.hot .bubble { animation: bubble 0.7s ease-out infinite }

@keyframes bubble {
  from { scale: 0.2; opacity: 1 }
  to { scale: 2; opacity: 0.1 }
}
