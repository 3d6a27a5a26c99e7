h2.test-name { font-size: 1.05rem }

.history {
  display: grid;
  grid-template-columns: fit-content(8rem) 1fr auto;
  align-items: center;
  gap: 0.2rem 0.7rem;
  max-height: 16rem;
  overflow-y: auto;
  font-size: 0.8rem;
}

.length { height: 0.7rem; border-radius: 3px; background: var(--chart-1) }
.took { text-align: right }

.facts {
  display: grid;
  grid-template-columns: auto 1fr;
  align-items: center;
  gap: 0.5rem 1.2rem;
}

dt { margin: 0; color: var(--muted-foreground); font-weight: normal }
dd { margin: 0; overflow-wrap: anywhere }
