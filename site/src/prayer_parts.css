.prayed { flex: none; padding: .5rem .75rem; border: 1px solid var(--border); border-radius: var(--radius); cursor: pointer }
.prayed:has(:checked) { border-color: var(--covered); color: var(--covered) }
