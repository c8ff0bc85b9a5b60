/* Only the lines scroll, so that the heading, the way out and the page numbers stay in view. */
.misses { display: flex; flex-direction: column; width: 52rem }
.misses > * { flex: none }
.misses > .lines { flex: 0 1 auto; min-height: 6rem; overflow-y: auto }

header { display: flex; flex-wrap: nowrap; align-items: start; gap: .5rem }
hgroup { flex: 1; min-width: 0 }
h2, .topic, .present { overflow-wrap: anywhere; white-space: normal }
.day { white-space: nowrap }

/* On a phone each line is a card, whose parts each get its whole width. Only the names need a label. */
@media (width < 48rem) {
  .lines :global(tbody tr) { display: grid; grid-template-columns: 100%; gap: .1rem }
  .lines :global(td::before) { display: none }
  .lines :global(td:last-child::before) { display: inline; margin-inline-end: .5rem }
  .day { white-space: normal }
}
