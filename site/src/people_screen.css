.person { display: grid; padding-block: .25rem; overflow-wrap: anywhere }
.person b { font-weight: 600 }
.actions { flex-wrap: nowrap; justify-content: end }
select { text-transform: capitalize }
form { text-align: start }
