.note-form { max-width: none; display: grid; grid-template-columns: 1fr auto; align-items: start; gap: 0.5rem }
.note-form input { width: 100% }
.more { justify-self: start; align-self: start }

.history { display: grid; gap: 0; padding: 0; list-style: none }
.history li {
  position: relative;
  margin: 0 0 0 0.3rem;
  padding: 0 0 0.9rem 1.1rem;
  border-inline-start: 1px solid var(--border);
}
.history li:last-child { border-color: transparent; padding-bottom: 0 }
.history li::before {
  content: "";
  position: absolute;
  inset: 0.45rem auto auto -0.28rem;
  width: 0.5rem;
  height: 0.5rem;
  border-radius: 50%;
  background: var(--input);
}
.history p { margin: 0; overflow-wrap: anywhere }
.history .note::before { background: var(--primary) }
.history .note p { font-style: italic }
.history small { display: block; margin: 0 }
