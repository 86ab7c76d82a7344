.year { display: grid; gap: 0; margin: 0; font-size: .9rem }
.year > div { display: flex; justify-content: space-between; gap: 1rem; padding-block: .3rem; border-top: 1px solid var(--border) }
.year > div:last-child :is(dt, dd) { color: var(--foreground); font-weight: 600 }
.year dd { margin: 0; font-variant-numeric: tabular-nums }
