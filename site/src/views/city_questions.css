.city-question {
  display: flex;
  flex: 1;
  flex-wrap: wrap;
  align-items: center;
  justify-content: space-between;
  gap: .4rem 1rem;
  overflow-wrap: anywhere;
}

/* Where there's less room than this beside the buttons, they go below. */
.city-question > div:first-child { flex: 1 1 16rem }
.row { --gap: .4rem; flex: 0 1 auto }
small { display: block }
button { max-width: 100%; height: auto; white-space: normal; overflow-wrap: anywhere }
button[aria-pressed="true"] { border-color: var(--primary); background: var(--primary); color: var(--primary-foreground) }
