.picker { display: grid; gap: .5rem }
.picker > p { margin: 0 }

.tickets {
  display: grid;
  grid-template-columns: repeat(auto-fill, minmax(6.9rem, 1fr));
  gap: .45rem;
}

.ticket {
  --paper: color-mix(in srgb, #e6c371 20%, var(--background));
  display: grid;
  justify-content: stretch;
  gap: .1rem;
  padding: .55rem .45rem;
  border-radius: 5px;
  /* The two circles are the notches in a ticket's sides. */
  background:
    radial-gradient(circle at 0 50%, var(--background) 5px, transparent 5.5px),
    radial-gradient(circle at 100% 50%, var(--background) 5px, transparent 5.5px),
    var(--paper);
  font-size: .75rem;
  text-align: center;
  overflow-wrap: anywhere;
  print-color-adjust: exact;
}

.ticket:hover { --paper: color-mix(in srgb, #e6c371 32%, var(--background)) }
.ticket[aria-pressed=true] { --paper: var(--primary); color: var(--primary-foreground) }
strong { font: 600 1rem var(--font-heading) }
.billed { color: var(--gold) }
.billed.none, [aria-pressed=true] .billed { color: inherit }
