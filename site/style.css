@import "stet/look";

/* The red of a cinema's curtain. */
@palette { color: #8f1d33; gray: warm }

:root {
  --font-heading: "Iowan Old Style", "Palatino Linotype", Palatino, Georgia, "Liberation Serif", serif;
  --curtain: #3a0c17;
  --gold: light-dark(#7d5a0b, #e3bd66);
  --good: light-dark(#1f7048, #6fcf9b);
  --doubt: light-dark(#9a5700, #f2b45a);
  --bad: light-dark(#b3261e, #ff8f87);
}

:root:has(:modal) { overflow: hidden }

/* The warning would otherwise cover a control that the keyboard has moved to. */
:root:has(.unsaved) { scroll-padding-top: 12rem }

h1 { font-size: 2.4rem; line-height: 1.1 }
h2 { font-size: 1.45rem }
h1, h2, h3 { font-family: var(--font-heading); overflow-wrap: anywhere }
.brand { font-family: var(--font-heading); font-size: 1.25rem }
.list small { white-space: normal }

.eyebrow {
  font-size: .75rem;
  font-weight: 600;
  letter-spacing: .12em;
  text-transform: uppercase;
}

/* Each answer that the rules give has one color, wherever it's drawn. */
.is-holds, .is-met, .is-eligible { --answer: var(--good) }
.is-in_doubt, .is-may_spoil, .is-review { --answer: var(--doubt) }
.is-lost, .is-unmet, .is-spoils { --answer: var(--bad) }
.is-harmless, .is-ineligible, .is-inapplicable { --answer: var(--muted-foreground) }

.answer {
  display: inline-block;
  padding: .15em .65em;
  border-radius: .9em;
  background: color-mix(in srgb, var(--answer) 11%, transparent);
  color: var(--answer);
  font-size: .8rem;
  font-weight: 600;
}

/* A screening's number, which is the same in the list, the tree and the timeline. */
.pin {
  display: inline-grid;
  flex: none;
  place-items: center;
  width: 1.4rem;
  height: 1.4rem;
  border: 1.5px solid var(--foreground);
  border-radius: 50%;
  background: var(--foreground);
  color: var(--background);
  font: 600 .72rem / 1 var(--font-sans);
  print-color-adjust: exact;
}

.pin.unsure { border: 1.5px dashed var(--doubt); background: var(--card); color: var(--doubt) }

.pin.uncounted {
  border: 1px solid var(--muted-foreground);
  background: var(--card);
  color: var(--muted-foreground);
}

/* Fields that sit side by side where there's room. */
.fields {
  display: grid;
  grid-template-columns: repeat(auto-fit, minmax(8.5rem, 1fr));
  align-items: start;
  gap: 1rem;
}
