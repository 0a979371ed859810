h2 { display: flex; align-items: center; gap: 0.5rem }
strong { font-weight: 500 }
.clear-runs h2 :global(svg) { color: var(--good) }
.near-runs h2 :global(svg) { color: var(--near) }
