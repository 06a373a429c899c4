ul { margin: 0; padding: 0; outline: none }

.screening {
  display: flex;
  flex-wrap: wrap;
  align-items: center;
  gap: .3rem .75rem;
  margin: 0;
  padding-block: .6rem;
  border-bottom: 1px solid var(--border);
}

.description { flex: 1 1 14rem; overflow-wrap: anywhere }
.effects { display: flex; flex-wrap: wrap; gap: .25rem; max-width: 12.5rem; overflow-wrap: anywhere; margin-inline-start: 2.15rem }
.buttons { display: flex; margin-inline-start: auto }
