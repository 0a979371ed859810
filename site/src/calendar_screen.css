.calendar { display: grid; grid-template-columns: minmax(0, 1fr) 18rem; align-items: start; gap: 2rem }
@media (max-width: 55rem) { .calendar { grid-template-columns: minmax(0, 1fr) } }

.month { overflow: hidden; border: 1px solid var(--border); border-radius: var(--radius); background: var(--card); print-color-adjust: exact }
.weekdays, .week { display: grid; grid-template-columns: repeat(7, minmax(0, 1fr)) }
.weekdays small { padding: 0.4rem 0.6rem; color: var(--muted-foreground) }

/* The lines between the days and the weekend's shade are painted behind each week. */
.week {
  align-content: start;
  grid-auto-flow: dense;
  row-gap: 2px;
  min-height: 6rem;
  padding-bottom: 0.4rem;
  border-top: 1px solid var(--border);
  background:
    linear-gradient(to left, var(--border) 1px, transparent 1px) 0 0 / calc(100% / 7) 100%,
    linear-gradient(to left, var(--muted) calc(200% / 7), transparent 0);
}
@media (max-width: 40rem) { .week { min-height: 4rem } }
.date { grid-row: 1; display: grid; place-content: center; width: 1.6rem; height: 1.6rem; margin: 0.25rem; font-size: 0.85rem }
.today { border-radius: 50%; background: var(--primary); color: var(--primary-foreground) }

.work {
  display: flex;
  align-items: center;
  gap: 0.25rem;
  margin-inline: 3px;
  padding: 0.15rem 0.4rem;
  border-inline-start: 3px solid var(--good);
  border-radius: 4px;
  background: var(--good-soft);
  font-size: 0.8rem;
}
.work > a, .work > span { overflow: hidden; color: inherit; text-decoration: none; text-overflow: ellipsis; white-space: nowrap }
.work.contested { border-color: var(--avoided); background: var(--avoided-soft) }
.work.done { border-color: var(--input); background: var(--muted); color: var(--muted-foreground) }
.upcoming { --gap: 0.25rem }
