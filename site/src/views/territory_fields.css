.field { position: relative; display: grid; gap: .35rem }
