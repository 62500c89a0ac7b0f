.planner { display: grid; gap: 3px; margin-block-end: 0.75rem; font-size: 0.75rem; font-variant-numeric: tabular-nums }
.month { display: grid; grid-template-columns: 4.25rem repeat(37, minmax(0, 1fr)); gap: 3px; align-items: center }
.month b { font-size: 0.8rem; font-weight: 600 }
.month small { color: var(--muted-foreground); font-weight: 400 }
.weekdays { color: var(--muted-foreground); text-align: center }

.day {
  position: relative;
  display: flex;
  height: 1.8rem;
  overflow: hidden;
  border-radius: 5px;
  background-color: var(--selected);
  color: var(--muted-foreground);
  text-decoration: none;
}
.day span { position: absolute; inset: 0; display: grid; place-items: center }
.day i { flex: 1; background: var(--kind) }
.day.weekend { background-color: var(--muted) }
.day.holiday { background-image: var(--hatching) }
.day.troubled { color: var(--on-kind); font-weight: 700 }
.day.today { outline: 2px solid var(--foreground) }
.day.today:not(.troubled) { color: var(--foreground); font-weight: 700 }
a.day:hover, a.day:focus-visible { outline: 2px solid var(--ring); outline-offset: 1px }
.day.sample { width: 0.9rem; height: 0.9rem; border-radius: 3px }
.day.sample.today { outline-offset: -2px }

/* On a small screen, the months fold into ordinary calendar pages. */
@media (max-width: 60rem) {
  .planner { grid-template-columns: repeat(auto-fill, minmax(10rem, 1fr)); gap: 1rem; align-items: start }
  .month { grid-template-columns: repeat(7, minmax(0, 1fr)); gap: 2px }
  .month b { grid-column: 1 / -1 }
  .weekdays { display: none }
  a.day { height: 1.55rem }
}
