svg { flex: none; height: var(--laurel-height, 2rem); overflow: visible }
.right { scale: -1 1 }
