.grids { display: flex; flex-wrap: wrap; gap: 1.25rem }
.grids > section { flex: 1 1 auto; max-width: 100%; overflow-x: auto }
table { width: auto; margin: 0.5rem auto 0; border-collapse: separate; border-spacing: 3px }
tr, th, td { padding: 0; border: 0; background: none }
th { color: var(--foreground); font-size: 0.85em; font-weight: 500 }
th[scope=row] { padding-inline-end: 0.3rem }
th[scope=col] { padding-bottom: 0.3rem; text-align: center; vertical-align: bottom }
.heading { display: flex; align-items: center; justify-content: end; gap: 0.4rem; line-height: 1.1; text-align: end; white-space: normal }
.heading small { display: block; font-size: 0.85em }
th[scope=col] .heading { display: inline-flex; height: 8rem; vertical-align: bottom; writing-mode: vertical-rl }
th[scope=col] .heading > span { rotate: 180deg; text-align: start }
.square { display: grid; place-items: center; width: 2.15rem; height: 2.15rem; padding: 0; border-radius: var(--radius); background: var(--muted); color: var(--muted-foreground) }
.square:hover { outline: 2px solid var(--muted-foreground); outline-offset: -2px }
.square[aria-pressed=true] { background: var(--destructive); color: var(--background) }
