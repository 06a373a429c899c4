select { width: auto; max-width: 100% }
input { width: 5rem }
small { flex-basis: 100% }
