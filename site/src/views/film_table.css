small { display: block; color: var(--muted-foreground); font-weight: normal }
.caution { color: var(--doubt) }
.title { font: 600 1.1rem var(--font-heading) }
.section-names { display: flex; flex-wrap: wrap; gap: .25rem }

.wreath {
  --laurel-height: 1.7rem;
  display: inline-flex;
  vertical-align: middle;
  align-items: center;
  gap: .15rem;
  color: var(--gold);
  font-weight: 600;
}
