.answer-sheet { width: min(30rem, 100vw); max-width: 100vw }
.sheet-body { --gap: 0.75rem }
.sheet-body > header { flex-wrap: nowrap; align-items: start }
.sheet-body h2 a { color: inherit }
.sheet-body h3 { margin-top: 0.5rem; padding-top: 1rem; border-top: 1px solid var(--border) }
.question { padding: 0.75rem 1rem; border-radius: var(--radius); background: var(--muted) }
.question strong { display: block }

.stances { display: flex; flex-flow: row wrap; gap: 0.5rem }
.stances label { padding: 0.4rem 0.75rem; border: 1px solid var(--border); border-radius: 2rem }
.stances label:has(:checked) { border-color: var(--foreground); background: var(--muted) }
.question span { display: block }
.ask-box { --gap: 0.5rem; padding: 0.75rem 1rem; border-radius: var(--radius); background: var(--near-soft) }
.ask-box p { margin: 0; overflow-wrap: anywhere }
.ask-box button { background: var(--card) }
#save-answer { scroll-margin-block: 1rem }
