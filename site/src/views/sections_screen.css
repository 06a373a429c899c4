.layout {
  display: grid;
  grid-template-columns: 17rem minmax(0, 1fr);
  align-items: start;
  gap: 1.5rem 2rem;
}

.choice {
  display: grid;
  flex: 1;
  gap: .1rem;
  justify-content: start;
  width: 100%;
  padding: .3rem .6rem;
  border-radius: var(--radius);
  text-align: start;
  overflow-wrap: anywhere;
}

.choice strong, .candidate a { font: 600 1.1rem var(--font-heading) }

.choice[aria-pressed=true] {
  background: color-mix(in srgb, var(--primary) 10%, transparent);
  color: var(--primary-text);
}

.candidate :global(.answer) { flex: none }
.candidate a:not(:hover) { color: inherit; text-decoration: none }
h2 { margin-top: 1rem }

@media (max-width: 52rem) {
  .layout { grid-template-columns: minmax(0, 1fr) }
}
