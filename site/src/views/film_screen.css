.heading { display: grid; flex: 1 1 20rem; gap: .45rem; justify-items: start }
.heading > * { margin: 0 }
.back { display: inline-flex; align-items: center; gap: .3rem; text-decoration: none }
select { width: auto; max-width: 100% }
.columns > section { flex: 1 1 18rem }
.columns > .wide { flex: 2 1 32rem }
