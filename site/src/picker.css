fieldset { display: grid; gap: 0.5rem; align-content: start; min-width: 0 }
legend { font-family: var(--font-heading); font-size: 1.15rem; font-weight: 700 }
.option { --swatch-size: 1.75rem; display: grid; grid-template-columns: auto minmax(0, 1fr); gap: 0.3rem 0.5rem; align-content: start; justify-items: start; height: auto; min-height: 5.4rem; padding: 0.6rem; line-height: 1.25; text-align: start; white-space: normal; overflow-wrap: anywhere }

/* The hint is laid over the description, so that nothing moves when a pick changes. */
small { grid-area: 2 / 1 / 3 / 3; align-self: start; color: var(--muted-foreground); font-size: 0.8rem; font-weight: 400 }
.unavailable .description { visibility: hidden }
.unavailable :global(.swatch) { opacity: 0.45 }
button.option.unavailable { border-style: dashed; background: none; color: var(--muted-foreground) }
button.option.unavailable[aria-pressed=true] { border: 1px solid var(--warning); box-shadow: inset 0 0 0 1px var(--warning); color: var(--foreground) }
.unavailable[aria-pressed=true] .hint { color: var(--warning) }
