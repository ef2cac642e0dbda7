.boxes { display: flex; flex-wrap: wrap; gap: 4px 18px; align-items: center; margin: 8px 0 6px }
label { overflow-wrap: anywhere }
p { margin: 0; color: var(--faint-ink) }
