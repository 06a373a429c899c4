.premieres { display: flex; flex-wrap: wrap; gap: .75rem }

.premiere {
  flex: 1 1 13.5rem;
  min-width: 0;
  padding: 1rem .5rem;
  border: 1px solid var(--border);
  border-radius: calc(var(--radius) * 1.5);
  background: var(--card);
  text-align: center;
  print-color-adjust: exact;
}

.wreath {
  --laurel-height: 4.5rem;
  display: flex;
  align-items: center;
  justify-content: center;
  color: var(--muted-foreground);
}

h3 { margin: 0 0 .4rem; color: inherit; font-size: 1.25rem; line-height: 1.15 }
h3 span { display: block; font-family: var(--font-sans) }
p { margin: .5rem 0 0 }
.reason { color: var(--muted-foreground); font-size: .85rem; text-wrap: balance; overflow-wrap: anywhere }

.premiere.is-holds {
  border-color: transparent;
  background: radial-gradient(80% 90% at 50% 0, #c8465a55, transparent), var(--curtain);
}

.is-holds .wreath { color: #ecc877 }
.is-holds .reason { color: #dcc3be }
.premiere.is-in_doubt { border: 1px dashed var(--doubt) }
.is-in_doubt .wreath { color: var(--doubt) }
:is(.is-lost, .is-inapplicable) .wreath :global(svg) { opacity: .25 }
