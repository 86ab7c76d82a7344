.pair { display: grid; align-items: start; grid-template-columns: repeat(auto-fill, minmax(min(16rem, 100%), 1fr)); gap: 1rem }
.day-fields { display: contents }
.choices { display: grid; grid-template-columns: repeat(auto-fit, minmax(min(13rem, 100%), 1fr)); gap: .5rem; width: 100% }
.choice { display: flex; align-items: start; gap: .6rem; padding: .6rem .75rem; border: 1px solid var(--border); border-radius: var(--radius); cursor: pointer }
.choice:has(:checked) { border-color: var(--primary); background: var(--glow) }
.choice > span { display: grid; min-width: 0 }
.choice b { font-weight: 600 }
.choice small { color: var(--muted-foreground); font-weight: 400 }
.preview { position: sticky; top: 5rem; background: var(--glow) }
