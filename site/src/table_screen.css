.how-to { max-width: 46rem }
.key { break-inside: avoid }
.key .columns { --column-width: 9rem }
h3 { margin-block: 0.5rem; color: var(--muted-foreground); font-size: 0.8rem; letter-spacing: 0.06em; text-transform: uppercase }
dl { display: block }
dt { display: flex; color: var(--foreground) }
dd { margin: 0 0 0.7rem calc(var(--swatch-size, 1.25rem) + 0.45rem); padding: 0; color: var(--muted-foreground); font-size: 0.9em; overflow-wrap: anywhere }
