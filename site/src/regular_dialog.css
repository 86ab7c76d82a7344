.regular :global(svg) { width: .85rem; height: .85rem }
.regular { gap: .35rem; max-width: 100%; height: auto; min-height: 1.9rem; white-space: normal; text-align: start }
.priests > li { align-items: center }
