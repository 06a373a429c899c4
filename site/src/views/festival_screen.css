.facts { display: grid; grid-template-columns: repeat(auto-fit, minmax(15rem, 1fr)); gap: 1rem }
.card { display: block }
dt { color: var(--gold) }
dd { margin: .4rem 0 0; font: 600 1.25rem / 1.25 var(--font-heading); overflow-wrap: anywhere }
