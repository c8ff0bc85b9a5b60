.topic { display: grid; grid-template-columns: minmax(0, 1fr); gap: 2rem; align-items: start }
.discussion { --gap: 1.25rem }
.background { font-size: 1.05rem }
aside :global(.card) { gap: .75rem }
hgroup { flex: 1 1 20rem }

.your-turn {
  display: flex;
  max-width: none;
  align-items: center;
  gap: .75rem;
  padding: .75rem 1rem;
  border: 1px solid var(--tomato-line);
  border-radius: var(--radius);
  background: var(--tomato-wash);
}
.your-turn :global(svg) { flex: none }
.your-turn :global(svg), .your-turn strong, .your-turn a { color: var(--tomato) }

@media (min-width: 56rem) {
  .topic { grid-template-columns: minmax(0, 1fr) 20rem }
}
