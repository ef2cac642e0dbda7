aside {
  grid-area: 1 / 2 / span 2;
  position: sticky;
  top: 16px;
  outline: none;
  filter: drop-shadow(0 1px 1px #43231a26) drop-shadow(0 6px 12px #43231a12);
}

/* The slip has been torn off along its lower edge. */
.paper {
  box-sizing: border-box;
  max-height: calc(100dvh - 32px);
  overflow-y: auto;
  padding: 18px 20px 30px;
  border-radius: 6px 6px 0 0;
  background: var(--paper);
  overflow-wrap: anywhere;
  mask: conic-gradient(from -45deg at bottom, transparent, #000 1deg 89deg, transparent 90deg) 50% / 17px 100%;
}

.paper :global(h2) { margin: 0 0 2px; font-size: 1.45rem; line-height: 1.15 }
.paper :global(p) { margin: 0 }

.share { color: var(--faint-ink) }
.share b { color: var(--ink) }
.paper .verdict { margin-top: 6px; font-weight: 600 }

.ruler { display: block; width: 100%; max-width: 300px; margin-top: 10px }
.span { stroke: var(--tray-edge); stroke-width: 4 }
.pull { stroke: var(--berry); stroke-width: 4 }
.truth { fill: #fff; stroke: var(--ink); stroke-width: 2.5 }
.whole circle { fill: #fff; stroke: var(--tray-edge); stroke-width: 2 }
.whole text { font-size: 15px; font-weight: 700; text-anchor: middle; dominant-baseline: central; fill: var(--faint-ink) }
.chosen circle { fill: var(--berry); stroke: var(--berry) }
.chosen text { fill: #fff }

.let-go { float: right; margin: -4px -8px 0 4px }

@media (width >= 1040px) {
  .covered { display: none }
}

/* With no room beside the counter, the ticket for a held figure rises from the bottom edge. */
@media (width < 1040px) {
  aside { position: static; align-self: center; width: min(100%, 34rem) }
  aside.held, aside.for-groups { position: sticky; inset: auto 0 0; z-index: 5; filter: drop-shadow(0 -4px 10px #43231a40) }
  aside.for-groups { position: fixed; margin-inline: auto }
  .paper { max-height: none }
  :is(.held, .for-groups) .paper { max-height: 40dvh; padding-block: 12px 16px; border-radius: 14px 14px 0 0; mask: none }
  :is(.held, .for-groups) .ruler, .for-groups :global(.way-back) { display: none }

  /* It may rise over the figure that's being pointed at, which mustn't lose the pointer. */
  .for-groups:not(.held) { pointer-events: none }
}
