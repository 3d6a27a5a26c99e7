.advice b { color: var(--foreground); font-weight: 600 }

.options {
  display: grid;
  grid-auto-columns: minmax(5.8rem, 1fr);
  grid-auto-flow: column;
  gap: 2px;
  overflow-x: auto;
}

.option {
  display: grid;
  grid-template-columns: 1fr;
  justify-items: center;
  gap: 0.1rem;
  padding: 0.6rem 0.2rem;
  border-radius: 10px;
  outline-offset: -2px;
  font-size: 0.8rem;
  white-space: nowrap;
}

.option:hover { background: var(--secondary) }
.option[aria-pressed="true"] { background: var(--selected) }

.column {
  display: flex;
  flex-direction: column;
  justify-content: end;
  width: 58%;
  height: 8.5rem;
  margin-bottom: 0.4rem;
}

.saved, .waited { transition: flex-basis 0.45s }

.saved {
  border-radius: 5px 5px 0 0;
  background: repeating-linear-gradient(135deg, var(--success-mark) 0 1px, transparent 1px 5px) var(--success-soft);
}

.waited { border-radius: 2px; background: color-mix(in oklab, var(--chart-1) 38%, var(--card)) }
[aria-pressed="true"] .waited { background: var(--chart-1) }

.count, .saving, small { color: var(--muted-foreground) }
.wait { font-size: 1rem; font-weight: 650 }
.saving { margin-bottom: 0.25rem }
.saving.worthwhile { color: var(--success); font-weight: 600 }
small { font-size: 0.72rem }

/* Where twelve columns won't fit, each becomes a row. */
@media (width < 78rem) {
  .options { grid-auto-flow: row; grid-template-columns: repeat(auto-fill, minmax(19rem, 1fr)) }

  .option {
    grid-template: "count wait saving" "column column column" "lags lags machine" / 5rem 1fr auto;
    align-items: baseline;
    justify-items: start;
    padding: 0.45rem 0.5rem;
  }

  .column { grid-area: column; flex-direction: row-reverse; justify-content: left; width: 100%; height: 0.6rem; margin: 0 }
  .saved { border-radius: 0 3px 3px 0 }
  .count { grid-area: count }
  .wait { grid-area: wait }
  .saving { grid-area: saving; justify-self: end; margin: 0 }
  .lags { grid-area: lags }
  .machine { grid-area: machine; justify-self: end }
}
