.counter { display: block; width: 100% }
.tray { fill: var(--tray); stroke: var(--tray-edge); stroke-width: 1.5 }
