.to-answer, .to-close { margin-bottom: .75rem }
h2 { display: flex; align-items: center; gap: .5rem }
.to-answer { --gap: .6rem; --cards-line: var(--tomato-line); --cards-fill: var(--tomato-wash) }
.to-answer h2 { color: var(--tomato) }
.to-close { --gap: .6rem; --cards-line: var(--basil-line); --cards-fill: var(--basil-wash) }
.to-close h2 { color: var(--primary-text) }

.search { width: 100% }
@media (min-width: 40rem) { .search { width: 17rem } }
