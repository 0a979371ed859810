.stage {
  display: grid;
  grid-template-columns: 12rem 1fr;
  gap: 0.75rem 1.5rem;
  padding-top: 1.25rem;
  border-top: 1px solid var(--border);
}
@media (max-width: 50rem) { .stage { grid-template-columns: 1fr } }
.stage hgroup { align-self: start }
.stage-contested h2 { color: var(--avoided) }
.cards {
  display: grid;
  grid-template-columns: repeat(auto-fill, minmax(min(21rem, 100%), 1fr));
  gap: 1rem;
  padding: 0;
  list-style: none;
}
details .cards { margin-top: 1rem }
.first-steps { max-width: 40rem }
