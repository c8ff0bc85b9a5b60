.report { --gap: 2rem }
.report > .stack { --gap: .75rem }
.stats > div { padding-top: 0; border: 0 }

.gaps {
  display: grid;
  grid-template-columns: repeat(auto-fit, minmax(15rem, 1fr));
  gap: .75rem;
  padding: 0;
  list-style: none;
}
.gaps li { display: grid; margin: 0 }
.gaps a {
  padding: .85rem 1rem;
  border: 1px solid var(--tomato-line);
  border-radius: var(--radius);
  color: inherit;
  background: var(--tomato-wash);
  font-family: var(--font-heading);
  font-size: 1.05rem;
  text-decoration: none;
}
.gaps a:hover, a.tile:hover { text-decoration: underline }

/* The table is only as wide as its columns need, which keeps the counts beside the names. */
.heat { width: fit-content; max-width: 100% }
@media screen { .heat { max-height: 80dvh } }

/* The columns after the first two are people's. */
.heat :global(td:nth-child(n + 3)) { padding: 2px }
.heat :global(th:nth-child(n + 3)) {
  width: 8rem;
  padding: .5rem .25rem;
  text-align: center;
  white-space: normal;
}

.in-leave { display: block; color: var(--sky) }

.tile {
  display: block;
  min-width: 4rem;
  border-radius: 6px;
  font-variant-numeric: tabular-nums;
  line-height: 2.6rem;
  text-align: center;
  text-decoration: none;
}
:where(a).tile { color: inherit }
.shade-0 { color: var(--muted-foreground); background: var(--basil-wash) }
.shade-1 { background: color-mix(in srgb, var(--tomato) 12%, var(--card)) }
.shade-2 { background: color-mix(in srgb, var(--tomato) 28%, var(--card)) }
.shade-3 { background: color-mix(in srgb, var(--tomato) 48%, var(--card)) }
.shade-4 { color: var(--card); background: var(--tomato); font-weight: 600 }
