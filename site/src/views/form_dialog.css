.form-dialog { width: min(34rem, 100vw - 1.5rem); max-width: none }

/* A long form scrolls, and Enter can send it from the top. */
[role=alert] {
  position: sticky;
  z-index: 1;
  bottom: 0;
  background: color-mix(in srgb, var(--bad) 10%, var(--card));
}
