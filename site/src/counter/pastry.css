circle { fill: none }
.shadow { stroke: #5a2d1426; stroke-width: 33 }
.crust { stroke: #c07a35; stroke-width: 33 }
.dough { stroke: #e9b168; stroke-width: 29.5 }
.icing { fill-rule: evenodd; stroke: #5a2d1430; stroke-width: 1 }
.shine { fill: none; stroke: #fff; stroke-opacity: 0.35; stroke-width: 4; stroke-linecap: round }
.sprinkle { stroke: #fff; stroke-width: 1.8; paint-order: stroke }

.underside { display: none; stroke: #d9964a; stroke-width: 29.5 }
:global(.upside-down) .underside { display: inline }

/* A sprinkle drops into place when it's served or traded. */
@media (prefers-reduced-motion: no-preference) {
  .sprinkle { animation: drop 0.6s cubic-bezier(0.3, 1.3, 0.6, 1) }
}

@keyframes drop {
  from { scale: 3.5; rotate: 140deg; opacity: 0 }
}
