.ranges { --gap: 0.4rem; margin-bottom: 0.25rem; padding-inline-start: 1.6rem; outline: 0 }
.ranges .row { --gap: 0.35rem }
.ranges input[type=date] { flex: 1 1 7rem; width: auto; min-width: 0; padding-inline: 0.4rem }
