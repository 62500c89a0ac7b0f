.warning-card { --chart-background: var(--card); display: grid; grid-template-columns: 2fr 3fr; gap: 1rem 2rem; align-items: center }
.warning-card.crowded { grid-template-columns: minmax(0, 1fr) }
.warning-card .stack { gap: 0.4rem }
.warning-card .stack > * { margin: 0 }
.warning-card h2 { font-size: 1rem }

@media (max-width: 60rem) {
  .warning-card { grid-template-columns: minmax(0, 1fr) }
}
