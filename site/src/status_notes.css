.away { color: var(--sky); font-weight: 500 }
