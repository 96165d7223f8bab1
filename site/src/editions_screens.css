.note { max-width: 46rem; white-space: pre-line; overflow-wrap: anywhere }
li h2 { font-family: var(--font-heading); font-size: 1.2rem }
li h2 .badge { font-family: var(--font-sans) }
li .note { margin-block: 0.2rem }
