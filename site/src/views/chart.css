/* All the blocks are in one layer over the lanes, so that they can glide from one to another. */
.chart {
  --lane-height: 3.7rem;
  --name-width: 5.2rem;
  --total-width: 4.4rem;
  position: relative;
  margin-bottom: 1.3rem;
  user-select: none;
}

.chart.dense { --lane-height: 2.2rem }
.chart.dense small { display: none }

.lane {
  display: grid;
  grid-template-columns: var(--name-width) 1fr var(--total-width);
  align-items: center;
  height: var(--lane-height);
  border-radius: 8px;
}

.lane.lagging { background: var(--destructive-soft); color: var(--destructive) }
.lane.aimed { background: var(--selected); box-shadow: inset 0 0 0 1.5px var(--ring) }

.lane-name { display: grid; padding-left: 0.3rem; font-size: 0.85rem; line-height: 1.25 }
.lane-name b { font-weight: 600 }
.lane-name small { color: var(--muted-foreground) }
.lane-total { padding-right: 0.3rem; font-size: 0.85rem; font-weight: 600; text-align: right; white-space: nowrap }

.track { position: relative; height: 0.8rem }

.swing {
  position: absolute;
  height: 100%;
  border-right: 1.5px solid;
  background: linear-gradient(currentColor 0 0) center / 100% 1.5px no-repeat;
  color: var(--input);
  transition: left 0.45s, width 0.45s;
}

.plot {
  position: absolute;
  inset: 0 var(--total-width) 0 var(--name-width);
  pointer-events: none;
}

.tick { position: absolute; height: 100%; border-left: 1px solid var(--border) }

.tick span {
  position: absolute;
  top: 100%;
  translate: -50% 0.2rem;
  color: var(--muted-foreground);
  font-size: 0.72rem;
  white-space: nowrap;
}

@media (width < 40rem) {
  .chart { --lane-height: 2.8rem; --name-width: 1.6rem; --total-width: 3.9rem }
}
