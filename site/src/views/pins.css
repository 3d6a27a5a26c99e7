.pins {
  display: flex;
  flex-wrap: wrap;
  align-items: center;
  gap: 0.4rem 0.6rem;
  padding-top: 0.9rem;
  border-top: 1px solid var(--border);
  font-size: 0.82rem;
}

.pin {
  display: flex;
  align-items: center;
  gap: 0.35rem;
  padding-inline-start: 0.6rem;
  border-radius: 8px;
  background: var(--secondary);
  overflow-wrap: anywhere;
}

.unheld { background: var(--warning-soft); color: var(--warning) }
.price { color: var(--muted-foreground) }
