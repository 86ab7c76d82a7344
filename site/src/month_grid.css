.row > h2 { margin: 0 }
.month { display: grid; grid-template-columns: repeat(7, minmax(0, 1fr)); gap: 3px }
.weekday { padding: .2rem .4rem; color: var(--muted-foreground); font-size: .78rem }
.month > a {
  display: flex; flex-direction: column; align-items: start; min-height: 5.4rem; padding: .35rem .4rem;
  border: 1px solid var(--border); border-radius: calc(var(--radius) - 2px); background: var(--card);
  color: inherit; text-decoration: none;
}
.month > a:hover { border-color: var(--primary) }
.month > a:is(.past, .outside) { background: none; color: var(--muted-foreground) }
.month > a.outside { border-color: transparent }
.month > a[aria-current] { border-color: var(--primary); box-shadow: 0 0 0 1px var(--primary); background: var(--glow) }
.month b { font: 600 1.1rem/1.4 var(--font-heading) }
.month .today b { min-width: 1.55rem; border-radius: 1rem; background: var(--primary); color: var(--primary-foreground); text-align: center }
.month small { max-width: 100%; overflow: hidden; color: var(--muted-foreground); font-size: .68rem; text-overflow: ellipsis; white-space: nowrap }
.count { display: inline-flex; align-items: center; gap: .2rem; margin-top: auto; padding: .1rem .3rem; border-radius: .3rem; font-size: .75rem; font-weight: 600; white-space: nowrap }
.count :global(svg) { width: .8rem; height: .8rem }
.flagged { background: var(--flag-background); color: var(--flag) }
.covered { color: var(--covered) }
.legend { color: var(--muted-foreground); font-size: .8rem }
@media (max-width: 40rem) { .month > a { align-items: center; min-height: 3.4rem; padding: .2rem 0 } .weekday { text-align: center } }
