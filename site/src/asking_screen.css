.calls { display: grid; gap: 1rem; padding: 0; list-style: none; outline: 0 }
.call { display: grid; grid-template-columns: 18rem minmax(0, 1fr); align-items: start; gap: 0.5rem 2rem; margin: 0 }
@media (max-width: 50rem) { .call { grid-template-columns: minmax(0, 1fr) } }
.who { --gap: 0.5rem }
.name { flex-wrap: nowrap; line-height: 1.25 }
h2 { margin: 0 }
h2 a { color: inherit; text-decoration: none }
h2 a:hover { text-decoration: underline }
.last-note { overflow-wrap: anywhere }
