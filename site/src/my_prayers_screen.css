.next-prayer {
  display: flex; align-items: center; gap: 1.25rem; margin-bottom: 2rem; padding: 1.25rem 1.5rem;
  border: 1px solid color-mix(in srgb, var(--flame) 30%, transparent); border-radius: var(--radius); background: var(--glow);
}
.next-prayer > :global(svg) { flex: none; width: 2.75rem; height: 2.75rem; color: var(--flame) }
.next-prayer > div { display: grid; gap: .2rem; min-width: 0; overflow-wrap: anywhere }
.next-prayer :is(h2, p) { margin: 0 }
.next-prayer h2 { font-size: 1.6rem }
aside h2:not(:first-child) { margin-top: 1rem }
