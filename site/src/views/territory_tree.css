/* The tree's rows are all one height, so nothing in one may wrap. */
.territory, .pins { display: flex; align-items: center; gap: .2rem }
.territory { flex: 1; min-width: 0; white-space: nowrap }
.name { flex: 1 0 4rem; max-width: max-content; overflow: hidden; text-overflow: ellipsis }
.badge { flex: none; margin-inline-start: .2rem }
.pins { margin-inline-start: auto; overflow-x: auto; scrollbar-width: thin }
.host .name { font-weight: 600 }
