input[type=date] { flex: 1 1 7rem; width: auto; min-width: 0 }
