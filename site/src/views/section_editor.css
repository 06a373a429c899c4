.top { display: flex; align-items: center; gap: .5rem }

#section-name {
  flex: 1;
  min-width: 0;
  height: 2.75rem;
  padding-inline: .65rem;
  font: 600 1.45rem var(--font-heading);
}

ul { margin: 0; padding: 0; outline: none }

.condition {
  display: flex;
  align-items: start;
  gap: .5rem;
  margin: 0;
  padding-block: .6rem;
  border-bottom: 1px solid var(--border);
}

.sentence { display: flex; flex: 1; flex-wrap: wrap; align-items: center; gap: .5rem; min-width: 0 }
.lead { width: 5.25rem; font-weight: 600 }
