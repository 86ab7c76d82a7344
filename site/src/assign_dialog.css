.assign :global(svg) { width: .85rem; height: .85rem }
.assign { gap: .35rem; max-width: 100%; font-size: .85rem; height: auto; min-height: 1.9rem; white-space: normal }
.flagged { background: var(--flag-background); color: var(--flag); font-weight: 600 }
.candidates > li { align-items: center }
