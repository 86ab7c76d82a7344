.diary { display: grid; gap: 2rem; align-items: start }
.diary > * { min-width: 0 }
@media screen and (min-width: 62rem) { .diary { grid-template-columns: 1fr 29rem } }
