.range { display: flex; flex-wrap: wrap; align-items: end; gap: .75rem; max-width: none; padding: .75rem 1rem; border-radius: var(--radius); background: var(--glow) }
.range > :global(div) { flex: 1 1 9rem; max-width: 11rem }
.range > button { align-self: end }
.verdict p { margin: 0 }
.rota { display: grid; gap: 2rem; align-items: start }
.rota > * { min-width: 0 }
@media screen and (min-width: 72rem) { .rota { grid-template-columns: 1fr 19rem } }
