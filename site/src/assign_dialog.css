.assign { max-width: 100%; height: auto; min-height: 1.9rem; white-space: normal }
.flagged { background: var(--flag-background); color: var(--flag); font-weight: 600 }
.candidates > li { align-items: center }
