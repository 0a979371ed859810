.plan { width: 100%; max-width: 40rem; margin-inline: auto }
.plan h2 { margin-top: 0.75rem; padding-top: 1.25rem; border-top: 1px solid var(--border) }
.terms { display: grid; gap: 1rem; margin: 0; padding: 0; border: 0 }
.weekdays { align-self: end; padding-block: 0.5rem }
.windows { --gap: 0.5rem }
.windows strong { font-weight: 500 }
