h3 { margin: 14px 0 4px; font-size: 1rem }
.choices { margin: 0 0 6px; padding-left: 1.2em }
.hint { color: var(--faint-ink) }
.closeness + .closeness { padding-top: 6px }
.caution { padding-top: 8px; font-weight: 600; color: var(--loss) }
.buttons { display: flex; flex-wrap: wrap; gap: 8px; align-items: center; min-height: 32px; margin-top: 10px }
.buttons .hint { color: var(--berry) }

.way-back { display: flex; gap: 10px; align-items: center; justify-content: space-between; margin-bottom: 12px; padding-bottom: 12px; border-bottom: 2px dashed var(--tray-edge) }
.way-back button { flex: none }

/* The ticket scrolls if a chain is long, and its button stays in reach. */
.buttons:has(.primary) { position: sticky; bottom: 0; justify-content: end }
