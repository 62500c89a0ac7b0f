.run-chart { display: grid; gap: 2px; overflow-x: auto; font-size: 0.8rem }

.chart-row {
  display: grid;
  grid-template-columns: 9.5rem repeat(var(--nights), minmax(1.6rem, 1fr));
  gap: 2px;
  min-width: min-content;
}

.job {
  position: sticky;
  z-index: 1;
  left: 0;
  display: grid;
  align-content: center;
  background: var(--chart-background, var(--background));
  font-weight: 600;
  line-height: 1.2;
  overflow-wrap: anywhere;
}
small { color: var(--muted-foreground); font-size: 0.7rem; font-weight: 400 }

.heading { display: grid; padding-block: 2px; border-radius: 4px; color: inherit; line-height: 1.2; text-align: center; text-decoration: none }
.heading:hover { background: var(--accent) }
.heading.focus { background: var(--foreground); color: var(--background); font-weight: 700 }
.heading.focus small { color: inherit }

.cell {
  display: flex;
  flex-wrap: wrap;
  gap: 2px;
  place-content: center;
  align-items: center;
  min-height: 2.1rem;
  border-radius: 4px;
  background-color: var(--selected);
  font-weight: 700;
}
.cell.off { background-color: var(--muted) }
.cell.holiday { background-image: var(--hatching) }
.cell[data-kind] { --dot: var(--on-kind); background: var(--kind); color: var(--on-kind) }
.cell.sample { width: 0.9rem; min-height: 0.9rem }

.run { width: 0.6rem; height: 0.6rem; border-radius: 50%; background: var(--dot, var(--primary-text)) }
.run.shifted { border-radius: 1px; rotate: 45deg; scale: 0.9 }
.run.moved { width: 0.7rem; height: 0.7rem; border: 2px solid var(--dot, var(--primary-text)); border-radius: 0; background: none }
.run.extra {
  --stroke: linear-gradient(var(--dot, var(--primary-text)) 0 0) no-repeat center;
  width: 0.7rem;
  height: 0.7rem;
  background: var(--stroke) / 100% 3px, var(--stroke) / 3px 100%;
}
.run.ringed { outline: 2px solid var(--dot, var(--foreground)); outline-offset: 2px }

@media (max-width: 40rem) {
  /* Each job's name moves above its row, to leave the width for the nights. */
  .chart-row { grid-template-columns: repeat(var(--nights), minmax(1.1rem, 1fr)) }
  .job { display: flex; grid-column: 1 / -1; gap: 0.4rem; align-items: baseline; justify-self: start; margin-block-start: 0.3rem }
  .cell { min-height: 1.7rem }
}
