.note { max-width: 46rem; white-space: pre-line; overflow-wrap: anywhere }
li h2 { font-family: var(--font-heading); font-size: 1.2rem }
li p { margin-block: 0.2rem }
li small { white-space: normal }
