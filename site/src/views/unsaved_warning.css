/* It stays in sight under the top bar, since a change can be made far down a screen. */
.unsaved {
  position: sticky;
  z-index: 5;
  top: 3.5rem;
  flex-wrap: wrap;
  align-items: center;
  border: 1px solid var(--bad);
}

p { flex: 1 1 16rem; max-width: none }
