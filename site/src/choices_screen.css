.parts { display: grid; grid-template-columns: repeat(auto-fit, minmax(min(28rem, 100%), 1fr)); gap: 1.25rem; align-items: start }
.entry { --swatch-size: 2rem; display: flex; flex: 1; align-items: center; gap: 0.75rem; min-width: 0 }
.entry > div { flex: 1; min-width: 0; overflow-wrap: anywhere }
.entry small { display: block; color: var(--muted-foreground) }
.readiness { display: flex; align-items: center; gap: 0.5rem; font-size: 0.85em }
.card > header { margin-bottom: 0 }

@media (max-width: 40rem) {
  .entry { gap: 0.5rem }
  .readiness { flex-direction: column-reverse; gap: 0.1rem; font-size: 0.75em }
}
