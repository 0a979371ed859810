.year svg {
  display: block;
  width: 100%;
  height: 2rem;
  border-radius: 0.35rem;
  background: var(--good-soft);
}
.year rect { fill: var(--avoided) }
.months { display: flex }
.months small {
  flex-basis: 0;
  min-width: 0;
  padding: 0.15rem 0 0 0.2rem;
  border-inline-start: 1px solid var(--border);
  color: var(--muted-foreground);
  font-size: 0.7rem;
}
.dates strong { font-weight: 500 }
