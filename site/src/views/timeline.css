figure { --lane: 1.9rem; --names: 6.25rem; margin: 1.5rem 0 0 }
.timeline { padding-inline: var(--names) 1.25rem; overflow: clip; print-color-adjust: exact }
.pins, .lanes, .lane, .months { position: relative }
.lane { height: var(--lane) }
.lane .stretch { position: absolute; inset-block: .2rem }

.unused {
  position: relative;
  z-index: 2;
  padding-inline-end: .25rem;
  background: var(--background);
  color: var(--muted-foreground);
  font-size: .8rem;
  line-height: var(--lane);
}

.name {
  position: absolute;
  right: 100%;
  display: grid;
  align-content: safe center;
  width: var(--names);
  height: 100%;
  overflow: hidden;
  font-weight: 600;
  font-size: .8rem;
  line-height: 1.1;
  overflow-wrap: anywhere;
}

.stretch { border-radius: 3px }
.stretch.is-holds { background: light-dark(#e6c371, #b38c35) }
.stretch.is-lost { background: color-mix(in srgb, var(--foreground) 8%, transparent) }

.stretch.is-in_doubt {
  background: repeating-linear-gradient(135deg, #e0a040aa 0 3px, #e0a04018 3px 8px);
}

.mark { position: absolute; bottom: 0 }
.mark .pin { position: absolute; z-index: 2; bottom: 100%; translate: -50% }
.mark .beyond { border-radius: 3px }
.crossing { position: absolute; inset-block: 0 }

.mark::before, .crossing::before {
  content: "";
  position: absolute;
  z-index: 1;
  inset-block: -.2rem .2rem;
  border-left: 2px solid var(--foreground);
  translate: -50%;
}

.festival {
  border: 1px solid color-mix(in srgb, var(--primary-text) 45%, transparent);
  border-radius: 3px;
  background: #c8465a1c;
}

.today { border-left: 1.5px dashed var(--muted-foreground) }
.lanes > .festival, .lanes > .today { position: absolute; inset-block: -.15rem }

.chosen {
  position: absolute;
  z-index: 1;
  inset-block: -.15rem -1.6rem;
  border-left: 2px solid var(--primary-text);
}

.chosen span {
  position: absolute;
  top: 100%;
  padding: .05rem .5rem;
  border-radius: 1rem;
  background: var(--primary);
  color: var(--primary-foreground);
  font-size: .75rem;
  font-weight: 600;
  white-space: nowrap;
  translate: -50%;
}

.months { height: 3rem; color: var(--muted-foreground); font-size: .72rem }

.months span {
  position: absolute;
  z-index: 2;
  top: .4rem;
  padding-left: .25rem;
  background: var(--background);
  line-height: 1.1;
  border-left: 1px solid var(--border);
  white-space: nowrap;
}

figcaption {
  display: flex;
  flex-wrap: wrap;
  justify-content: center;
  gap: .25rem 1.1rem;
  color: var(--muted-foreground);
  font-size: .78rem;
}

figcaption span { display: inline-flex; align-items: center; gap: .35rem }
i { width: 1.1rem; height: .8rem; print-color-adjust: exact }
i.today { width: 0 }

@media (max-width: 40rem) {
  figure { --names: 5.25rem }
  .name { font-size: .75rem }
  .months span:is(:nth-child(even), :last-child:not(:first-child)) { display: none }
}

@media (prefers-reduced-motion: no-preference) {
  .chosen { transition: left .2s }
}
