.job { position: relative; display: flex; flex-direction: column; gap: 0.25rem; margin: 0 }
.job:hover { border-color: var(--primary) }
.job.contested { border-color: var(--avoided) }
.heading { flex-wrap: nowrap; align-items: start; justify-content: space-between }
h3 { font-size: 1.1rem }
h3 a { color: inherit; text-decoration: none }

/* The title's link covers the whole card. */
h3 a::after { content: ""; position: absolute; inset: 0 }

.news { margin-block: 0.4rem; font-weight: 500 }
.strip { display: flex; flex-wrap: wrap; justify-content: space-between; gap: 0.15rem }
.strip svg { width: 100%; height: 0.75rem; border-radius: 3px; background: color-mix(in srgb, var(--foreground) 12%, var(--card)) }
.strip small { font-size: 0.7rem }
.near { fill: var(--near) }
.clear { fill: var(--good) }

.voices { --gap: 0.25rem; margin-top: auto; padding-top: 0.4rem }
.voices small { margin-inline-start: 0.35rem }
.voices i { position: relative; width: 0.8rem; height: 0.8rem; border: 2px solid var(--input); border-radius: 50% }
.voices .agreed { border-color: var(--good); background: var(--good) }
.voices .declined { border-color: var(--avoided); border-radius: 2px; background: var(--avoided) }
.voices .thinking, .voices .ask_again { border-color: var(--near) }
.strip rect { shape-rendering: crispEdges }
.by { color: var(--avoided) }
