h3 { margin: 14px 0 4px; font-size: 1rem }
.choices { margin: 0 0 6px; padding-left: 1.2em }
.hint { color: var(--faint-ink) }
.closeness + .closeness { padding-top: 6px }
.caution { padding-top: 8px; font-weight: 600; color: var(--loss) }
.buttons { display: flex; flex-wrap: wrap; gap: 8px; align-items: center; min-height: 32px; margin-top: 10px }
.buttons .hint { color: var(--berry) }

.way-back { display: flex; gap: 10px; align-items: center; justify-content: space-between; margin-bottom: 12px; padding-bottom: 12px; border-bottom: 2px dashed var(--tray-edge) }
.way-back button { flex: none }

/* The ticket scrolls if a chain is long, and its button stays in reach. */
.buttons:has(.primary) { position: sticky; bottom: 0; justify-content: end }

/* A caution stands beside the button and is as tall, so no edge can hide one and show the other.
   The shadow covers the chain that would show below them. */
.buttons:has(.caution) { flex-wrap: nowrap; align-items: stretch; padding-top: 8px; border-top: 1px solid var(--tray-edge); background: var(--paper); box-shadow: 0 30px var(--paper) }
.buttons:has(.caution) .primary { flex: none; height: auto }
.buttons .caution { display: -webkit-box; flex: 1; overflow: hidden; padding: 0; font-size: 0.9rem; line-height: 1.25; -webkit-box-orient: vertical; -webkit-line-clamp: 5 }
