.measurements { margin: 0; padding: 0; list-style: none }
.measurement { display: grid; grid-template-columns: minmax(0, 1fr); gap: 0.6rem; margin: 0; padding-block: 0.9rem }
.measurement + .measurement { border-block-start: 1px solid var(--border) }
.layer, .origin { max-width: 100%; white-space: normal; overflow-wrap: anywhere }
.actions:empty { display: none }
dl { display: grid; grid-template-columns: 5.5rem 1fr; gap: 0.35rem 0.5rem; align-items: baseline; margin: 0 }
dt { color: var(--muted-foreground); font-weight: 400 }
dd { margin: 0 }
button.symbol { display: inline-flex; gap: 0.15rem; min-height: 0; padding: 0 0.2rem 0 0.4rem; box-shadow: none }
button.symbol :global(svg) { width: 0.75rem; height: 0.75rem; opacity: 0.6 }
button.symbol:hover { border-color: var(--destructive) }
.gone { display: inline-flex; align-items: center; padding-inline-end: 0.4rem; color: var(--muted-foreground); font-size: 0.75rem }
.withdrawn { border-color: transparent; background: none; color: inherit }
.note { color: var(--muted-foreground); font-style: italic; white-space: pre-line; overflow-wrap: anywhere }
.corrections { display: grid; gap: 0.4rem; padding: 0.75rem 1rem; border-radius: var(--radius); background: var(--secondary); overflow-wrap: anywhere }
.corrections > * { margin: 0 }
.corrections small { white-space: nowrap }
