.verdicts {
  display: grid;
  grid-template-columns: repeat(auto-fill, minmax(min(19rem, 100%), 1fr));
  gap: 1rem;
}

header { display: flex; align-items: baseline; justify-content: space-between; gap: .5rem }
h3 { margin: 0; font-size: 1.15rem }
.answer { flex: none }
ul { display: grid; gap: .5rem; margin: .75rem 0 0; padding: 0 }
li { display: flex; gap: .5rem; margin: 0 }
li :global(svg) { flex: none; margin-top: .15rem; color: var(--answer) }
