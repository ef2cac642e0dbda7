h3 { margin: 14px 0 8px; padding-top: 12px; border-top: 2px dashed var(--tray-edge); font-size: 1rem }

.trades { margin: 0; padding: 0; list-style: none; counter-reset: trade }
.trades li { position: relative; margin: 0 0 8px; padding-left: 28px; counter-increment: trade }

/* These are the same numbers as on the arrows. */
.trades li::before {
  content: counter(trade);
  position: absolute;
  left: 0;
  width: 20px;
  border-radius: 10px;
  font-size: 0.8rem;
  font-weight: 700;
  line-height: 20px;
  text-align: center;
  color: #fff;
  background: var(--ink);
}

.change { display: flex; gap: 8px; justify-content: space-between }
.change i { font-style: normal; color: var(--faint-ink) }
.change b { white-space: nowrap; font-variant-numeric: tabular-nums; color: var(--loss) }
.change .gains { color: var(--gain) }

.reason, .price { color: var(--faint-ink) }
.totals { margin-bottom: 10px; padding: 8px 0 10px; border-bottom: 2px dashed var(--tray-edge) }
