.scroller {
  --name-width: 11rem;
  overflow-x: auto;
  scroll-padding-inline: calc(var(--name-width) + 3rem) 3rem;
  border: 1px solid var(--border);
  border-radius: var(--radius);
  background: var(--card);
  isolation: isolate;
}
@media (max-width: 40rem) { .scroller { --name-width: 7rem } }

.chart {
  display: grid;
  grid-template-columns: var(--name-width) repeat(var(--days), minmax(1.15rem, 1fr));
  grid-template-rows: 1.9rem 1.2rem 2.25rem repeat(calc(var(--rows) - 3), 2.75rem);
  min-width: calc(var(--name-width) + var(--days) * 1.15rem);
  print-color-adjust: exact;
}

/* The names stay put while the days scroll. */
.name {
  position: sticky;
  inset-inline-start: 0;
  z-index: 2;
  grid-column: 1;
  display: grid;
  align-content: center;
  justify-content: stretch;
  gap: 0;
  padding-inline: 0.75rem;
  border-inline-end: 1px solid var(--border);
  border-radius: 0;
  background: var(--card);
  text-align: start;
  line-height: 1.2;
}
.name > * { overflow: hidden; text-overflow: ellipsis; white-space: nowrap }
button.name { border-top: 1px solid var(--border) }
button.name:hover { background: var(--muted) }
.corner { grid-row: 1 / 3 }
.everyone { grid-row: 3 }

.month { grid-row: 1; overflow: clip; padding-top: 0.4rem; border-inline-start: 1px solid var(--border) }
.month span {
  position: sticky;
  inset-inline-start: var(--name-width);
  padding-inline: 0.4rem;
  font-size: 0.8rem;
  font-weight: 600;
  white-space: nowrap;
}
.weekday { grid-row: 2 / -1; color: var(--muted-foreground); font-size: 0.6rem; text-align: center }
.weekend { background: color-mix(in srgb, var(--foreground) 5%, transparent) }

.day { grid-row: 3; min-width: 0; margin: 2px 0.5px; padding: 0; border-radius: 3px; font-size: 0.68rem; text-align: center; justify-content: center }
.day.clear { background: var(--good); color: var(--card); font-weight: 600 }
.day.one_away { background: var(--near); color: #2b2005 }
.day.blocked { background: color-mix(in srgb, var(--foreground) 14%, var(--card)) }
.day.impossible { background: none; color: var(--muted-foreground); opacity: 0.6 }
button.day:enabled:hover { outline: 2px solid var(--foreground) }

.neighbor { display: contents }
.neighbor > * { grid-row: var(--row) }
.lane {
  --hatch: color-mix(in srgb, var(--foreground) 11%, transparent);
  grid-column: 2 / -1;
  border-top: 1px solid var(--border);
  background: repeating-linear-gradient(135deg, var(--hatch) 0 1.5px, transparent 1.5px 7px);
}
.lane.agreed { background: none }
.lane.declined { --hatch: color-mix(in srgb, var(--avoided) 40%, transparent) }
.bar {
  align-self: center;
  height: 1.5rem;
  margin-inline: 1px;
  overflow: clip;
  border: 1px solid var(--avoided);
  border-radius: 4px;
  background: var(--avoided-soft);
  font-size: 0.75rem;
  line-height: calc(1.5rem - 2px);
  text-indent: 0.4rem;
  text-overflow: ellipsis;
  white-space: nowrap;
  min-width: 0;
}
.given-up { border: 1px dashed var(--given-up); background: var(--given-up-soft); text-decoration: line-through }

.booked { grid-row: 2 / -1; border: 2px solid var(--chart-booked); border-radius: 5px; background: color-mix(in srgb, var(--chart-booked) 7%, transparent); pointer-events: none; z-index: 1 }
.chosen { scroll-margin-top: 7rem; grid-row: 2 / -1; z-index: 1; border: 2px solid var(--foreground); border-radius: 5px; pointer-events: none }

/* With this margin it's never above or below the screen, so scrolling to it only goes sideways. */
.opening { grid-row: 3; scroll-margin-block: 1000vh; pointer-events: none }

.legend { --gap: 0.25rem 1.1rem; padding: 0; color: var(--muted-foreground); font-size: 0.8rem; list-style: none }
.legend li { display: flex; align-items: center; gap: 0.35rem; margin: 0 }
.legend i { width: 0.9rem; height: 0.9rem; margin: 0; border-radius: 3px }
.legend .impossible, .legend .lane { border: 1px solid var(--input) }
