.slot {
  position: absolute;
  top: calc(var(--lane) * var(--lane-height));
  height: var(--lane-height);
}

/* A sliver's slot does without these, which are what's slow. */
.worded { container-type: size }

@media (prefers-reduced-motion: no-preference) {
  .worded { transition: top 0.45s, left 0.45s, width 0.45s }
}

.block {
  position: absolute;
  inset: 0.3rem min(2px, 25%) 0.3rem 0;
  display: grid;
  grid-template-columns: minmax(0, 1fr);
  align-content: center;
  gap: 0;
  padding: 0 min(0.4rem, 8cqw);
  overflow: hidden;
  border-radius: 5px;
  background: var(--soft);
  color: var(--foreground);
  font-size: 0.72rem;
  line-height: 1.35;
  text-align: left;
  white-space: nowrap;
  pointer-events: auto;
}

.sliver {
  right: 0;
  padding: 0;
  box-shadow: inset -0.5px 0 var(--card);
}

.setup {
  background: repeating-linear-gradient(135deg, transparent 0 5px, #ffffff18 5px 10px) var(--strong);
  color: var(--card);
}

.many { background: repeating-linear-gradient(90deg, transparent 0 4px, #ffffff38 4px 5px) var(--soft) }
.estimate { border: 1.5px dashed var(--strong); background: var(--card) }

.held { opacity: 0.4 }
.pinned, button.block:hover { box-shadow: inset 0 0 0 2px var(--strong) }

.title { overflow: hidden; font-weight: 600; text-overflow: ellipsis }
.time { overflow: hidden; text-overflow: ellipsis }
.detail { display: flex; flex-wrap: wrap; align-items: center; gap: 1rem 2px; height: 1.35em; overflow: hidden }
.block :global(svg) { flex: none; width: 0.72rem; height: 1.35em }

/* Words that don't fit are shrunk away, so that a screen reader still has them. */
@container (width < 2.1rem) {
  .title, .time { font-size: 0 }
}

@container (height < 2.5rem) {
  .block { grid-auto-flow: column; align-items: center }
  .time { font-size: 0 }
}
