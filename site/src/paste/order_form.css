.order-form { width: min(48rem, 100vw - 24px); max-width: none; color: var(--ink) }
form { display: grid; grid-template-columns: minmax(0, 1fr); gap: 10px }
h2, p { margin: 0 }
h2 { font-size: 1.6rem }
.hint { color: var(--faint-ink) }

textarea {
  field-sizing: fixed;
  height: 13rem;
  font: 0.9rem/1.6 ui-monospace, "DejaVu Sans Mono", monospace;
  white-space: pre;
  tab-size: 14;
  overflow: auto;
}

.examples { display: flex; flex-wrap: wrap; gap: 6px; align-items: center }
.examples .ghost { margin-left: auto }

#outcome { min-height: 2.9em; padding: 10px 12px; border-radius: 10px; background: var(--cream); overflow-wrap: anywhere }
.headline { font-weight: 600 }
.ready { color: var(--gain) }
.caution { display: flex; gap: 8px; margin-block: 6px; padding: 6px 10px; border-radius: 8px; background: #ffe6a8 }
.caution :global(svg) { flex: none; margin-top: 0.2em }
.problem { font-weight: 600; color: var(--loss) }
