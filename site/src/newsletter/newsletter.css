h2 { margin: 0; font-size: 1.45rem }
.newsletter { padding: 18px clamp(12px, 2vw, 20px) }
.newsletter :global(tr) { --row-background: #fff }
.newsletter :global(.footnote) { margin: 10px 0 0; color: var(--faint-ink) }
.other { overflow-wrap: anywhere }

.base { display: flex; gap: 10px; align-items: center; margin: 8px 0; font-weight: 600 }
.base button[aria-pressed="true"] { color: #fff; background: var(--ink) }

/* Both tables have these. */
.newsletter :global(.entry) { display: inline-block; width: auto; margin-right: -6px; padding: 2px 6px; border-radius: 6px; font-variant-numeric: tabular-nums }
.newsletter :global(.total) { font-weight: 700 }
.newsletter :global(.up)::before { content: "▲" / "rounded up to"; margin-right: 4px; font-size: 0.7em; color: #b87a00 }
.newsletter :global(.people) { color: var(--faint-ink) }
.newsletter :global(.wrong) { color: var(--loss); text-decoration: underline wavy 1.5px; text-underline-offset: 4px }
.newsletter :global(.shown) { background: var(--tray); box-shadow: inset 0 0 0 1.5px var(--berry) }

/* Here the table of groups has a ticket of its own, which rises into the room that's left below it. */
@media (width < 1040px) {
  .of-groups { margin-bottom: calc(40dvh - 48px) }
}

/* The first column stays in view, so a long name there mustn't fill the screen. */
.newsletter :global(tr > :first-child) { max-width: min(16rem, 34vw); overflow: hidden; text-overflow: ellipsis }

/* A marked name is cut short by itself, which leaves its mark standing in the padding. */
.newsletter :global(.marked) { display: block; padding-right: 0.6em }
.newsletter :global(.marked span) { display: inline-block; max-width: 100%; overflow: hidden; text-overflow: ellipsis; vertical-align: bottom }

/* Nor may that column hide a share that the arrow keys have reached. */
.newsletter :global(.data-table) { scroll-padding-left: calc(min(16rem, 34vw) + 4rem) }
