.week { display: grid; grid-template-columns: auto repeat(7, minmax(0, 1fr)) auto; gap: 3px; align-items: center }
.week-day { display: grid; justify-items: center; padding-top: .35rem; border: 1px solid var(--border); border-radius: calc(var(--radius) - 2px); background: var(--card); color: inherit; text-decoration: none }
.week-day[aria-current] { border-color: var(--primary); box-shadow: 0 0 0 1px var(--primary); background: var(--glow) }
.week-day small { color: var(--muted-foreground); font-size: .75rem }
.week-day b { font: 600 1.2rem/1.4 var(--font-heading) }
.today b { min-width: 1.7rem; border-radius: 1rem; background: var(--primary); color: var(--primary-foreground); text-align: center }
.dots { height: 1.2rem; color: var(--flame); line-height: 1 }
@media (max-width: 40rem) { .week > .icon { width: 1.6rem; min-width: 0; padding: 0 } }
@media print { .week { display: none } }
