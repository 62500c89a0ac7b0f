@import "stet/look";

@palette { color: #3f4bb8; gray: cool }

:root {
  --missing: light-dark(#cf2f3f, #ff8790);
  --stale: light-dark(#a85f00, #f6b74e);
  --overwritten: light-dark(#8a3fd1, #c9a0ff);
  --collision: light-dark(#06788f, #5ccfe6);
  --on-kind: light-dark(#fff, #14141f);
  --night-sky: #161b3d;
  --moonlight: #ffd884;
  --hatching: repeating-linear-gradient(135deg, transparent 0 3px, color-mix(in srgb, var(--foreground) 16%, transparent) 3px 4px);
}

/* Whatever is about one kind of warning takes its color from --kind. */
[data-kind="missing"] { --kind: var(--missing) }
[data-kind="stale"] { --kind: var(--stale) }
[data-kind="overwritten"] { --kind: var(--overwritten) }
[data-kind="collision"] { --kind: var(--collision) }

.shell > header {
  --accent: #ffffff22;
  --secondary: #ffffff22;
  padding-inline: max(1rem, (100% - 77rem) / 2);
  background: var(--night-sky);
}
.brand svg { color: var(--moonlight) }

/* On a tablet, the bar has no room for its links' icons. */
@media (48rem < width <= 58rem) {
  .shell > header nav svg { display: none }
}

main.flow { max-width: 82rem }

.file-name { font-family: var(--font-mono, ui-monospace, monospace); font-size: 0.92em; overflow-wrap: break-word }

.legend {
  display: flex;
  flex-wrap: wrap;
  gap: 0.25rem 1.25rem;
  margin: 0;
  padding: 0;
  list-style: none;
  color: var(--muted-foreground);
  font-size: 0.8rem;
}
.legend li { display: flex; align-items: center; gap: 0.4rem }

a.badge { text-decoration: none }

/* Where a table's rows are cards, this cell has a line of its own. */
td.whole-row { flex-basis: 100% }

.two-lines { display: grid; justify-items: start; line-height: 1.3 }
.two-lines button { font-weight: 600; text-decoration: none; white-space: nowrap }
.two-lines small { color: var(--muted-foreground); font-weight: 400 }

/* A field whose label can't be wrapped around it, and several fields side by side. */
.field { display: grid; gap: 0.35rem }
.field > small { margin: 0; color: var(--muted-foreground) }
.fields-row { display: grid; grid-template-columns: repeat(auto-fit, minmax(9rem, 1fr)); gap: 0.75rem; align-items: start }
.choices { display: flex; flex-flow: row wrap; gap: 0.4rem 1.1rem }
.choices > label { margin: 0 }

/* In their usual corner, toasts would cover the next dialog's buttons. */
.toasts { --toasts-inset: auto auto 1rem 1rem }
@media (max-width: 50rem) {
  .toasts { --toasts-inset: 3.75rem 1rem auto 1rem }
}
