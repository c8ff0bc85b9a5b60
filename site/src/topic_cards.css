.cards {
  padding: 0;
  border: 1px solid var(--cards-line, var(--border));
  border-radius: var(--radius);
  background: var(--cards-fill, var(--card));
  list-style: none;
}
li {
  position: relative;
  display: flex;
  flex-wrap: wrap;
  align-items: center;
  gap: .5rem 1rem;
  margin: 0;
  padding: .9rem 1.125rem;
}
li + li { border-top: 1px solid var(--cards-line, var(--border)) }
.about { flex: 1 1 22rem; min-width: 0; overflow-wrap: anywhere }
h3 { margin: 0 0 .15rem; font-family: var(--font-heading); font-size: 1.15rem }
h3 .badge { margin-inline-start: .5rem; font-family: var(--font-sans) }
.for-now { color: var(--sky); background: color-mix(in srgb, var(--sky) 12%, var(--card)) }

/* The title's link covers the whole row. */
h3 a { color: inherit; text-decoration: none }
h3 a::after { content: ""; position: absolute; inset: 0 }
h3 a:hover { text-decoration: underline }

.stage { color: var(--muted-foreground); font-size: .875rem; font-weight: 500 }
.waiting { color: var(--tomato) }
.all_heard, .closed { color: var(--primary-text) }
.chairs { position: relative; display: flex; align-items: center; gap: .2rem; width: 15.5rem }
