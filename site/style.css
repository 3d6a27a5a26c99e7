@import "stet/look";

@palette { color: #3d52d5; gray: cool }

:root {
  --radius: 10px;
  --background: var(--card);
  background: var(--sidebar);
}

body {
  background: none;
  font-variant-numeric: tabular-nums;
}

.panel {
  display: grid;
  grid-template-columns: minmax(0, 1fr);
  align-content: start;
  gap: 1rem;
  padding: 1.25rem;
  border: 1px solid var(--border);
  border-radius: 14px;
  background: var(--card);
}

.heading {
  display: flex;
  flex-wrap: wrap;
  align-items: start;
  justify-content: space-between;
  gap: 0.75rem 1.5rem;
}

.heading > :first-child { flex: 1 1 16rem }
.heading h2 { font-size: 1.05rem }
.heading p { color: var(--muted-foreground); font-size: 0.85rem }

.test-name {
  font-family: var(--font-mono, ui-monospace, monospace);
  font-size: 0.92em;
  white-space: pre-wrap;
  overflow-wrap: anywhere;
}

label.inline {
  display: flex;
  align-items: center;
  gap: 0.5rem;
  color: var(--muted-foreground);
  font-size: 0.85rem;
  font-weight: normal;
}

label.inline select { flex: none; width: auto }

.grows { flex: 1 }
.field-group { display: grid; gap: 0.35rem }

dialog.roomy {
  --code-min-height: 11rem;
  --code-max-height: 14rem;
  width: min(46rem, 100vw - 1.5rem);
  max-width: none;
}

/* A setup and its tests share a hue. Red is kept for a runner that lags. */
[class*="tone-"] {
  --chroma: 1;
  --soft: light-dark(oklch(0.88 calc(0.075 * var(--chroma)) var(--hue)), oklch(0.42 calc(0.085 * var(--chroma)) var(--hue)));
  --strong: light-dark(oklch(0.47 calc(0.13 * var(--chroma)) var(--hue)), oklch(0.78 calc(0.11 * var(--chroma)) var(--hue)));
}

.setup-mark { flex: none; width: 0.9rem; height: 0.9rem; border-radius: 4px; background: var(--strong) }

.tone-plain { --hue: 260; --chroma: 0.2 }
.tone-0 { --hue: 255 }
.tone-1 { --hue: 172 }
.tone-2 { --hue: 305 }
.tone-3 { --hue: 80 }
.tone-4 { --hue: 215 }
.tone-5 { --hue: 130 }
.tone-6 { --hue: 345 }

@media (width < 40rem) {
  .panel { padding: 0.9rem }
}
