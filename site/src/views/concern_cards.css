.concerns {
  display: grid;
  grid-template-columns: repeat(auto-fit, minmax(min(19rem, 100%), 1fr));
  gap: .75rem;
}

.concern {
  display: block;
  position: relative;
  padding: .85rem 1rem;
  border: 1px solid color-mix(in srgb, var(--answer) 25%, transparent);
  border-radius: var(--radius);
  background: color-mix(in srgb, var(--answer) 5%, var(--card));
  overflow-wrap: anywhere;
}

.concern:has(a:hover) { border-color: var(--answer) }
.eyebrow { display: flex; align-items: center; gap: .4rem; color: var(--answer) }
h3, p { max-width: none; margin: .35rem 0 0 }
h3 { font-size: 1.15rem }
.more { align-self: start; justify-self: start }

/* The link covers its whole card, but for the answers. */
.row { --gap: .4rem; position: relative; width: fit-content; margin-block: .6rem .2rem }
a { color: inherit; text-decoration: none }
a::after { content: ""; position: absolute; inset: 0 }
