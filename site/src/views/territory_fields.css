.field { display: grid; gap: .35rem }
