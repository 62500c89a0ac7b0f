.facts { display: flex; flex-wrap: wrap; gap: 0.75rem 2.5rem; margin: 0 }
.facts div:last-child { flex: 1 1 20rem }
dt { color: var(--muted-foreground); font-size: 0.8rem; font-weight: 400 }
dd { margin: 0 }
