.banner {
  display: flex;
  flex-wrap: wrap;
  align-items: center;
  gap: 0.75rem;
  padding: 1rem 1.25rem;
  border-inline-start: 4px solid var(--tone, var(--input));
  border-radius: var(--radius);
  background: var(--muted);
}
.banner > div { flex: 1 1 14rem }
.banner > :global(svg) { width: 1.75rem; height: 1.75rem; align-self: start; color: var(--tone) }
.booked { --tone: var(--good); background: var(--good-soft) }
.contested { --tone: var(--avoided); background: var(--avoided-soft) }
.banner :global(p) { margin: 0.15rem 0 0 }
.banner button:not(.primary) { background: var(--card) }
