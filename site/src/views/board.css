.controls { gap: 0.6rem 1.25rem }

.stepper { display: flex; align-items: center; gap: 0.25rem }
.stepper label { margin-inline-end: 0.25rem }
.stepper input { width: 3rem; font-weight: 650; text-align: center }

.legend {
  display: flex;
  flex-wrap: wrap;
  gap: 0.3rem 1rem;
  margin: 0;
  padding: 0;
  color: var(--muted-foreground);
  font-size: 0.78rem;
}

.legend li { display: flex; align-items: center; gap: 0.35rem; margin: 0 }

.swatch {
  width: 1.3rem;
  height: 0.75rem;
  border-radius: 3px;
  background: linear-gradient(90deg, var(--strong) 40%, var(--soft) 0);
}

.swatch.bare { background: var(--soft) }
.swatch.estimated { border: 1.5px dashed; background: none }

.whisker {
  width: 1.1rem;
  height: 0.6rem;
  border-right: 1.5px solid;
  background: linear-gradient(currentColor 0 0) center / 100% 1.5px no-repeat;
}
