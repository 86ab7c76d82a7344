.diary { display: grid; gap: 2rem; align-items: start }
.diary > * { min-width: 0 }
@media screen and (min-width: 62rem) { .diary { grid-template-columns: 1fr 30rem } }
.stats { grid-template-columns: repeat(3, 1fr); gap: .75rem; margin-bottom: 1.75rem }
.stats > div { padding: .75rem 1rem; border: 0; border-radius: var(--radius); background: var(--glow) }
.stats dt + dd { font-size: 1.5rem }
@media (max-width: 40rem) {
  .stats { gap: .4rem; font-size: .8rem }
  .stats > div { padding: .5rem }
  .stats dt + dd { font-size: 1.1rem }
  .stats :is(dt, a) { font-size: .78rem }
}
/* On a line of its own, so that the box stays put when its tick widens the badge. */
@media screen { .record { flex-basis: 100% } }
