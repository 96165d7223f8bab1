@import "stet/look";

/* The build works out the page's colors from this one. `stet doc PAGE-PARTS.look` has the other settings, and the classes. */
@palette { color: #27408b; gray: warm }

:root {
  --radius: 0.4rem;
  --font-heading: "Iowan Old Style", Charter, "Palatino Linotype", Georgia, serif;
}

main > .alert { max-width: none }
.shell nav .badge.danger { background: var(--destructive); color: var(--background) }
.compact { max-width: 28rem }
.who { display: grid; text-align: start; line-height: 1.15 }
.who small { color: var(--muted-foreground); font-weight: 400 }

.sign-in { width: 100%; max-width: 24rem; margin-inline: auto }
dialog.sign-in-dialog { width: 24rem; padding: 0; border: 0; background: none }
.signed-out { visibility: hidden }
.sign-in-again { width: 26rem; border: 0; background: none; box-shadow: none }
.sign-in-again[open] { display: grid; gap: 1rem }
.sign-in-again > .row { order: -1 }
.sign-in-again::backdrop { background: var(--background) }
fieldset[name=code] { display: contents }

/* The draft's screens. */
.private { display: flex; align-items: center; gap: 0.4rem }
.steps { display: flex; gap: 1.5rem; overflow-x: auto; box-shadow: inset 0 -1px var(--border); white-space: nowrap }
.steps a { display: flex; align-items: center; gap: 0.4rem; padding: 0.6rem 0; border-bottom: 2px solid transparent; color: var(--muted-foreground); font-weight: 500; text-decoration: none }
.steps a:hover, .steps a[aria-current] { color: var(--foreground) }
.steps a[aria-current] { border-color: var(--primary) }

/* One of several things to pick from. */
button.option { border: 1px solid var(--border); background: var(--card); color: var(--foreground) }
button.option:hover { border-color: var(--muted-foreground) }
button.option[aria-pressed=true] { border-color: var(--primary); box-shadow: inset 0 0 0 1px var(--primary); background: color-mix(in srgb, var(--primary) 9%, var(--card)) }

/* Choices, and the tables that list them. */
.named { display: inline-flex; align-items: start; gap: 0.45rem; overflow-wrap: anywhere; text-align: start }
.named code, .loss-summary code { padding: 0; background: none; color: var(--muted-foreground); font-size: 0.85em; white-space: nowrap }
.rows-table td { padding-block: 0.7rem; vertical-align: top }
.rows-table .cell { display: grid; gap: 0.2rem; margin: 0; padding: 0; list-style: none }
.rows-table .cell li { display: flex; margin: 0 }
.rows-table .row-number { font-family: var(--font-heading); font-size: 1.15em; font-weight: 700; line-height: 1.2 }

@media screen and (max-width: 40rem) {
  .who { display: none }
  .steps { justify-content: space-between; gap: 0.75rem }
  .rows-table td { padding-block: 0.3rem }
}

@media screen { .rows-table.long { max-height: 75vh } }
@media print {
  :root { --font-size: 11.5px; --swatch-size: 1rem }
  .rows-table td { padding-block: 0.45rem }
  .screen-only, .shell > header { display: none }

  /* A search that hides rows is printed, so that nobody takes the page for the whole table. */
  .row-search:has(:placeholder-shown) { display: none }
  .rows-table tr { break-inside: avoid }
  .swatch { print-color-adjust: exact }
}

/* What changes from one edition to the next. */
main > section.change { border-top-color: var(--tone) }
.change > h2 { color: var(--tone) }
.change.lost { --tone: var(--destructive) }
.change.gained { --tone: var(--success) }
.choice-lists { display: grid; grid-template-columns: auto 1fr; gap: 0.6rem 1.5rem }
.choice-lists dt { color: var(--muted-foreground) }
.choice-lists dd { display: flex; flex-wrap: wrap; gap: 0.4rem 1.25rem; margin: 0 }
