@import "stet/look";

/* Sandalwood and embers. Red is kept for a prayer that has no priest. */
@palette { color: #8a5a14; gray: warm }

:root {
  --font-heading: "Iowan Old Style", "Palatino Linotype", Palatino, Georgia, "Liberation Serif", serif;
  --font-size: 16px;
  --flame: light-dark(#c9700a, #f2ab3d);
  --glow: light-dark(#fbf3e2, #2b2214);
  --flag: light-dark(#b3161f, #ff9d96);
  --flag-background: light-dark(#fde8e6, #43191a);
  --covered: light-dark(#1d6b3c, #7fd6a0);
}

.brand { font-family: var(--font-heading); font-size: 1.2rem }
h2 { font-family: var(--font-heading); font-size: 1.3rem }
.account-link { display: flex; align-items: center; gap: .5rem; color: inherit; text-decoration: none }
.short-form { max-width: 32rem }
.cards { display: grid; grid-template-columns: repeat(auto-fill, minmax(min(19rem, 100%), 1fr)); gap: 1.25rem; align-items: start }
.main-and-side { display: grid; gap: 2.5rem; align-items: start }
.main-and-side > * { min-width: 0 }
@media (min-width: 56rem) { .main-and-side { grid-template-columns: 1fr 21rem } }
.facts { display: grid; gap: 1rem; margin: 0 }
.facts dd { margin: 0 }
.note { white-space: pre-line; overflow-wrap: anywhere }
h1 { overflow-wrap: anywhere }

.prayer { flex-wrap: wrap }
.prayer > div { flex: 1 1 12rem; min-width: 0 }
.prayer small, .requests small { overflow: visible; white-space: normal }
.prayer small.note { white-space: pre-line; font-style: italic }
.prayer .badge { max-width: 100%; white-space: normal }
.list:empty { display: none }
.prayer-title { color: inherit; font-weight: 600; text-decoration: none; overflow-wrap: anywhere }
a.prayer-title:hover { text-decoration: underline }
.period h3 { display: flex; flex-wrap: wrap; align-items: center; gap: .1rem .5rem; margin: 0; padding: .4rem .6rem; border-radius: calc(var(--radius) - 2px); background: var(--glow); font-size: .95rem }
.period h3 svg { color: var(--flame) }
.period h3 small { color: var(--muted-foreground); font-weight: 400 }
.period .list { margin: 0; padding-inline: .6rem }
@media print { .screen-only { display: none } }
.date-tile {
  display: grid; flex: none; width: 4.25rem; padding-block: .35rem; border-radius: var(--radius); background: var(--glow);
  color: var(--muted-foreground); font-size: .72rem; line-height: 1.2; text-align: center;
}
@media (max-width: 30rem) { .date-tile ~ .badge { max-width: calc(100% - 5rem); margin-inline-start: 5rem } }
.date-tile b { color: var(--foreground); font: 600 1.5rem/1.1 var(--font-heading) }

.porch > hgroup { display: grid; justify-items: center; gap: .25rem; margin-top: 6vh; text-align: center }
.porch > hgroup svg { width: 3.5rem; height: 3.5rem; color: var(--flame) }
.porch .temple-name { font: 600 1.9rem var(--font-heading); color: var(--foreground) }

.refusal { justify-items: center; padding: 12vh 1rem; text-align: center }
.sign-in { width: 100%; max-width: 24rem; margin-inline: auto }
.signed-out { visibility: hidden }
.sign-in-again { width: 26rem; border: 0; background: none; box-shadow: none }
.sign-in-again[open] { display: grid; gap: 1rem }
.sign-in-again > .row { order: -1 }
.sign-in-again::backdrop { background: var(--background) }
