.switches { display: flex; flex-wrap: wrap; gap: .5rem 1.75rem }
