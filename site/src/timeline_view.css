.timeline { display: grid; padding: 0; list-style: none }
.timeline > li {
  display: grid;
  grid-template-columns: 2.25rem minmax(0, 1fr);
  gap: .75rem;
  margin: 0;
  scroll-margin-top: 5rem;
}

/* A line runs from each entry's marker to the next. */
.timeline > li:not(:last-child) {
  padding-bottom: 1rem;
  background: linear-gradient(var(--border) 0 0) calc(1.125rem - 1px) .5rem / 2px 100% no-repeat;
}

.marker { display: grid; place-items: center; width: 2.25rem; height: 2.25rem; border-radius: 50% }
.plate { color: var(--background); background: var(--foreground) }
.seal { color: var(--primary-foreground); background: var(--primary) }
.signpost { color: var(--background); background: var(--sky) }
.dot {
  width: .6rem;
  height: .6rem;
  margin: .4rem auto 0;
  border: 2px solid var(--input);
  border-radius: 50%;
  background: var(--background);
}
.note { font-size: .875rem; overflow-wrap: anywhere }

article {
  display: grid;
  gap: .6rem;
  padding: 1rem 1.125rem;
  border: 1px solid var(--border);
  border-radius: var(--radius);
  background: var(--card);
}
article > * { margin: 0 }
article h2 { font-family: var(--font-heading); font-size: 1.25rem }
article hgroup p { font-size: .85rem }
.reply { gap: .25rem; padding-block: .75rem }
.recap { box-shadow: 0 2px 8px rgb(60 40 10 / 7%) }
.recap.unanswered { border-color: var(--tomato-line); border-inline-start: 3px solid var(--tomato) }
.decision { border-color: var(--basil-line); background: var(--basil-wash) }
.provisional {
  border: 1px dashed var(--sky);
  background: color-mix(in srgb, var(--sky) 7%, var(--card));
}

dl {
  display: grid;
  grid-template-columns: auto minmax(0, 1fr);
  align-items: baseline;
  gap: .5rem .75rem;
  padding-top: .75rem;
  border-top: 1px solid var(--border);
  font-size: .85rem;
}
dt { color: var(--muted-foreground); font-weight: 400 }
dd { display: flex; flex-wrap: wrap; align-items: baseline; gap: .35rem; margin: 0 }
.replaced {
  grid-column: 2;
  margin: -.25rem 0 0;
  padding: .6rem .75rem;
  border: 1px solid var(--border);
  border-radius: var(--radius);
}
.name {
  padding: .1rem .6rem;
  border: 1px solid var(--basil-line);
  border-radius: 1rem;
  background: var(--basil-wash);
  overflow-wrap: anywhere;
}

/* A dashed outline is an empty chair, here and on the board. */
.absent .name { border: 1px dashed var(--tomato); color: var(--tomato); background: none }
