.finder { display: grid; grid-template-columns: minmax(0, 1fr) 25rem; gap: 2rem; align-items: start }
.finder > aside { position: sticky; top: 4.5rem; max-height: calc(100dvh - 5.5rem); overflow-y: auto }
aside > .link { align-self: start; justify-self: start }
.lookup { flex-wrap: nowrap; align-items: start }
.pickers { display: grid; gap: 1.25rem }
legend { font-family: var(--font-heading); font-size: 1.15rem; font-weight: 700 }
.options { display: grid; grid-template-columns: repeat(auto-fill, minmax(min(13.5rem, 100%), 1fr)); gap: 0.5rem }
.option { --swatch-size: 2.25rem; justify-content: start; gap: 0.65rem; height: auto; padding: 0.5rem 0.65rem; line-height: 1.25; text-align: start; white-space: normal }

/* The hint takes the description's place, so that nothing moves when a pick changes. */
.option > span { display: grid; min-width: 0; overflow-wrap: anywhere }
.option small { grid-area: 2 / 1; color: var(--muted-foreground); font-size: 0.8rem; font-weight: 400 }
.option .hint, .unavailable small { visibility: hidden }
.unavailable .hint { visibility: visible }
button.option.unavailable { border-style: dashed; background: none; color: var(--muted-foreground) }
.unavailable :global(.swatch) { opacity: 0.45 }
button.option.unavailable[aria-pressed=true] { border: 1px solid var(--warning); box-shadow: inset 0 0 0 1px var(--warning); color: var(--foreground) }

@media (max-width: 56rem) {
  .finder { grid-template-columns: minmax(0, 1fr) }
  .finder > aside { position: static; max-height: none }
}

@media (max-width: 34rem) {
  .options { grid-template-columns: 1fr 1fr }
  .option { --swatch-size: 1.6rem; gap: 0.5rem; padding-inline: 0.5rem }
}
