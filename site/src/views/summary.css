.summary { display: grid; gap: 0.75rem; padding: 1rem }

.totals { display: grid; grid-template-columns: repeat(3, 1fr); gap: 0; margin: 0; text-align: center }
.totals div { display: flex; flex-direction: column-reverse }
.totals div + div { border-left: 1px solid var(--rule) }
.totals dt { color: var(--muted-foreground); font-size: 0.75rem }
.totals dd { margin: 0; font: 700 1.4rem var(--font-heading) }

.verdict { padding-top: 0.75rem; border-top: 1px solid var(--rule); text-align: center }
.verdict strong { display: inline-flex; gap: 0.4em; align-items: center; font-family: var(--font-heading) }
.verdict p { margin: 0; color: var(--muted-foreground); font-size: 0.85rem }
