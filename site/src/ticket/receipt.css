.summary { color: var(--faint-ink) }
.promise { padding-bottom: 6px }

.captions, dl > div {
  display: grid;
  grid-template-columns: minmax(0, 1fr) 4.6rem 3.2rem;
  align-items: center;
}

.captions { margin-top: 16px; font-size: 0.8rem; text-align: right; color: var(--faint-ink) }
.captions :first-child { grid-column: 2 }

dl { display: block; margin: 4px 0 14px; border-top: 2px dashed var(--tray-edge) }
dl > div { padding: 9px 0; border-bottom: 2px dashed var(--tray-edge) }
dt { color: inherit; font: inherit }
dd { position: relative; margin: 0; font: 1.35rem var(--font-heading); text-align: right }
.wrong { color: var(--loss) }
.wrong b { text-decoration: underline wavy 1.5px; text-underline-offset: 5px }
.honest { color: var(--gain) }
