.verdict h2 { display: flex; align-items: center; gap: 0.4rem; font-family: var(--font-heading); font-size: 1.3rem }
.verdict p { margin-top: 0.25rem; color: var(--muted-foreground) }
.order-code { display: flex; align-items: center; justify-content: space-between; gap: 0.75rem; padding: 0.65rem 0.85rem; border: 1px dashed var(--muted-foreground); border-radius: var(--radius) }
.order-code small { display: block; color: var(--muted-foreground) }
output { font-family: ui-monospace, monospace; font-size: 1.3rem; font-weight: 600; overflow-wrap: anywhere }
.kept { display: flex; flex-flow: row wrap; gap: 0.25rem 1rem }
.kept label { display: flex; align-items: center; gap: 0.35rem }
.kept legend { margin-bottom: 0; padding-bottom: 0.3rem; color: var(--muted-foreground); font-size: 0.9rem; font-weight: 400 }
h3 { margin-bottom: 0.4rem; font-size: 0.9rem; font-weight: 600 }
.way .option { flex-wrap: wrap; justify-content: start; max-width: 100%; height: auto; padding-block: 0.35rem; font-weight: 400; white-space: normal }
.verdict :global(.notice) { margin-top: 0.5rem }
.option :global(.notice) { flex-basis: 100%; font-size: 0.8rem; font-weight: 400 }

/* The cue sticks to the bottom of the window while suggestions run on below it. In its own place, at
   the end of the list, ::after covers it. */
.ways { --cue: 2rem; margin-bottom: -1rem }
.way + .way { margin-top: 1rem }
.way:last-of-type { margin-bottom: 2px }
.more-below { position: sticky; bottom: 0; display: flex; align-items: center; justify-content: center; gap: 0.35rem; height: var(--cue); margin: 0; border-top: 1px solid var(--border); background: var(--card); color: var(--primary); font-weight: 600 }
.ways::after { content: ""; position: relative; display: block; height: calc(var(--cue) + 1px); margin-top: calc(-1px - var(--cue)); background: var(--card) }

@media print, (max-width: 48rem) { .more-below { visibility: hidden } }
