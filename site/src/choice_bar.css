.choice { padding: 0.75rem 1rem; border-radius: var(--radius); background: var(--muted); outline: 0 }
.is-clear { background: var(--good-soft) }
.is-near { background: var(--near-soft) }
.steps { --gap: 0.25rem; flex-wrap: nowrap; align-self: start }
.verdict { flex: 1 1 12rem }
.steps button, .is-near > :global(button) { background: var(--card) }
.verdict p { margin: 0 }
