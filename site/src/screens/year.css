.tiles { display: grid; grid-template-columns: repeat(4, 1fr); gap: 0.75rem }

.tile {
  display: grid;
  grid-template-columns: auto 1fr;
  gap: 0 0.75rem;
  align-content: center;
  padding: 0.75rem;
  border: 1px solid var(--border);
  border-radius: var(--radius);
  text-align: start;
}
.tile:hover { border-color: var(--kind) }
.tile[aria-pressed="true"] { border-color: var(--kind); background: color-mix(in srgb, var(--kind) 10%, transparent) }
.tile b { font-size: 1.25rem; line-height: 1.2 }
.tile b span { font-size: 0.95rem; font-weight: 600 }
.tile small { color: var(--muted-foreground) }

.emblem {
  display: grid;
  grid-row: span 2;
  place-items: center;
  width: 2.5rem;
  height: 2.5rem;
  border-radius: var(--radius);
  background: var(--kind);
  color: var(--on-kind);
  font-size: 1.2rem;
}
.clear .emblem { background: var(--muted); color: var(--muted-foreground) }

@media (max-width: 60rem) {
  .tiles { grid-template-columns: 1fr 1fr; gap: 0.5rem }
  .tile { align-items: center; column-gap: 0.5rem; padding: 0.5rem }
  .tile small { display: none }
  .emblem { grid-row: auto; width: 2rem; height: 2rem; font-size: 1rem }
}
