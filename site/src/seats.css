.seats { display: grid; gap: .65rem; padding: 0; list-style: none }
.seats li { display: flex; align-items: center; gap: .65rem; margin: 0 }
.seats li > div { display: grid; flex: 1; min-width: 0; line-height: 1.3; overflow-wrap: anywhere }
.seats strong { font-weight: 500 }
.seats small, .heard { color: var(--muted-foreground); font-weight: 400 }
.seats .waiting { color: var(--tomato); font-weight: 600 }
progress { width: 100% }

.chair { display: inline-flex }
.chair :global(.avatar) { width: 2.1rem; height: 2.1rem; font-size: .75rem }
.awaited :global(.avatar) {
  border: 1.5px dashed var(--tomato);
  color: var(--tomato);
  background: var(--card);
  box-shadow: none;
}
