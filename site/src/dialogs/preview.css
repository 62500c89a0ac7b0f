.verdict { display: grid; grid-template-columns: auto 1fr; gap: 0 0.75rem; align-items: center; padding: 0.75rem 1rem; border-radius: var(--radius); background: var(--success-soft); color: var(--success) }
.verdict.harmful { background: var(--destructive-soft); color: var(--destructive) }
.verdict :global(svg) { grid-row: span 2; width: 1.6rem; height: 1.6rem }
.verdict b { font-size: 1.15rem }

h4 { color: var(--success) }
small { display: block; color: var(--muted-foreground); font-weight: 400 }

.groups { display: grid; gap: 0.5rem }
.groups:empty { display: none }
details { margin: 0; padding: 0 0.75rem; border: 1px solid var(--border); border-radius: var(--radius); background: var(--card) }
summary { padding-block: 0.6rem }
summary small { margin-block-start: 0.2rem }
ul { max-height: 16rem; margin: 0; padding: 0; overflow-y: auto; list-style: none; font-size: 0.85rem }
li:has(b) { margin: 0; padding-block: 0.5rem; border-top: 1px solid var(--border) }

.exceptions { display: grid; gap: 0.5rem; padding: 0.75rem; border: 1px dashed var(--input); border-radius: var(--radius); background: var(--card) }
.exceptions > * { margin: 0 }
.exceptions p { font-size: 0.85rem; overflow-wrap: anywhere }
.lapsing h4 { color: var(--stale) }
