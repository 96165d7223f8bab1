.saved { display: grid; grid-template-columns: repeat(auto-fill, minmax(min(21rem, 100%), 1fr)); gap: 1.25rem }
article h2 { font-family: ui-monospace, monospace; font-size: 1.1rem }
.label { color: var(--muted-foreground); overflow-wrap: anywhere }
.choices { display: grid; grid-template-columns: 1fr 1fr; gap: 0.35rem 0.75rem; margin-top: auto; font-size: 0.9em }
article :global(.notice) { margin-top: 0.35rem }
