.panel { grid-template-rows: auto 1fr auto }

.replays {
  display: grid;
  align-content: start;
  gap: 2px;
  max-height: 38rem;
  margin-inline: -0.5rem;
  overflow-y: auto;
}

.replay {
  display: grid;
  grid-template-columns: 5rem 1fr 3.6rem;
  align-items: center;
  gap: 0.15rem 0.7rem;
  padding: 0.6rem 0.5rem;
  border-radius: 8px;
  outline-offset: -2px;
  font-size: 0.85rem;
  text-align: left;
}

.replay:hover { background: var(--secondary) }
.replay[aria-pressed="true"] { background: var(--selected); box-shadow: inset 0 0 0 1.5px var(--ring) }

.run-name { overflow: hidden; font-weight: 600; text-overflow: ellipsis; white-space: nowrap }
.finish { text-align: right; white-space: nowrap }
.lagged .finish, .verdict b { color: var(--destructive); font-weight: 600 }

.verdict {
  grid-column: 1 / -1;
  color: var(--muted-foreground);
  font-size: 0.78rem;
  overflow-wrap: anywhere;
  white-space: normal;
}

.overrun { white-space: nowrap }

.dots {
  position: relative;
  height: 0.65rem;
  background: linear-gradient(var(--border) 0 0) center / 100% 1px no-repeat;
}

.dot {
  position: absolute;
  width: 0.65rem;
  height: 0.65rem;
  border-radius: 50%;
  background: var(--chart-1);
  opacity: 0.55;
  translate: -50%;
  transition: left 0.45s;
}

.dot.late { background: var(--destructive); opacity: 1 }
