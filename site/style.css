@import "stet/look";

/* Basil is for what's settled, and tomato for anyone who is missing or awaited. Sky is for leave. */
@palette { color: #2f6b4a; gray: warm }

:root {
  --font-heading: "Iowan Old Style", "Palatino Linotype", Charter, Georgia, serif;
  --font-size: 15px;
  --radius: 10px;
  --tomato: light-dark(#b43a17, #ff9a76);
  --tomato-wash: color-mix(in srgb, var(--tomato) 8%, var(--card));
  --tomato-line: color-mix(in srgb, var(--tomato) 35%, var(--card));
  --sky: light-dark(#1f5f93, #8ec5f2);
  --basil-wash: color-mix(in srgb, var(--primary) 9%, var(--card));
  --basil-line: color-mix(in srgb, var(--primary) 35%, var(--card));
  --background: light-dark(#faf6ee, #171512);
}

.card { border-radius: var(--radius) }
main.narrow { max-width: 42rem }
main.narrow > form { width: 100%; max-width: none }
.brand { font-family: var(--font-heading); font-size: 1.1rem }
h1 { font-size: 1.9rem; overflow-wrap: anywhere }

/* An avatar and a name, side by side. */
.person { display: inline-flex; align-items: center; gap: .5rem; min-width: 0 }
.person .avatar { width: 1.85rem; height: 1.85rem; font-size: .7rem }

/* What someone wrote, with their line breaks. */
.words { white-space: pre-wrap; overflow-wrap: anywhere; line-height: 1.55 }

nav a:has(.turn-count) { position: relative }
.turn-count {
  min-width: 1.25rem;
  padding-inline: .35rem;
  border-radius: 1rem;
  color: var(--card);
  background: var(--tomato);
  font-size: .75rem;
  font-weight: 600;
  line-height: 1.25rem;
  text-align: center;
}
@media (width < 48rem) {
  .turn-count { position: absolute; top: .2rem; inset-inline-start: calc(50% + .6rem) }
}

.picker { display: grid; gap: .4rem }

.signed-out { visibility: hidden }
