.verdict h2 { display: flex; align-items: center; gap: 0.4rem; font-family: var(--font-heading); font-size: 1.3rem }
.verdict p { margin-top: 0.25rem; color: var(--muted-foreground) }
.order-code { display: flex; align-items: center; justify-content: space-between; gap: 0.75rem; padding: 0.65rem 0.85rem; border: 1px dashed var(--muted-foreground); border-radius: var(--radius) }
.order-code small { display: block; color: var(--muted-foreground) }
output { font-family: ui-monospace, monospace; font-size: 1.3rem; font-weight: 600; overflow-wrap: anywhere }
.kept { display: flex; flex-flow: row wrap; gap: 0.25rem 1rem }
.kept label { display: flex; align-items: center; gap: 0.35rem }
.kept legend { margin-bottom: 0; padding-bottom: 0.3rem; color: var(--muted-foreground); font-size: 0.9rem; font-weight: 400 }
h3 { margin-bottom: 0.4rem; font-size: 0.9rem; font-weight: 600 }
.way .option { flex-wrap: wrap; justify-content: start; max-width: 100%; height: auto; padding-block: 0.35rem; font-weight: 400; white-space: normal }
