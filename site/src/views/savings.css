.advice b { color: var(--foreground); font-weight: 600 }

.options {
  display: grid;
  grid-auto-columns: minmax(5.8rem, 1fr);
  grid-auto-flow: column;
  gap: 2px;
  overflow-x: auto;
}

.option {
  display: grid;
  grid-template-columns: 1fr;
  justify-items: center;
  gap: 0.1rem;
  padding: 0.6rem 0.2rem;
  border-radius: 10px;
  outline-offset: -2px;
  font-size: 0.8rem;
  white-space: nowrap;
}

.option:hover { background: var(--secondary) }
.option[aria-pressed="true"] { background: var(--selected) }

.column {
  display: flex;
  flex-direction: column;
  justify-content: end;
  width: 58%;
  height: 8.5rem;
  margin-bottom: 0.4rem;
}

.saved, .waited { transition: height 0.45s }

.saved {
  border-radius: 5px 5px 0 0;
  background: repeating-linear-gradient(135deg, var(--success-mark) 0 1px, transparent 1px 5px) var(--success-soft);
}

.waited { border-radius: 2px; background: color-mix(in oklab, var(--chart-1) 38%, var(--card)) }
[aria-pressed="true"] .waited { background: var(--chart-1) }

.count, .saving, small { color: var(--muted-foreground) }
.wait { font-size: 1rem; font-weight: 650 }
.saving { margin-bottom: 0.25rem }
.saving.worthwhile { color: var(--success); font-weight: 600 }
small { font-size: 0.72rem }
