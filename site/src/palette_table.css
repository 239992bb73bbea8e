.key { display: flex; flex-wrap: wrap; gap: 0.25rem 1.25rem; padding: 0; color: var(--muted-foreground); font-size: 0.85rem; list-style: none }
.key li { display: flex; gap: 0.4rem; align-items: center; margin: 0 }
.standing { display: inline-grid; place-items: center; width: 2.6rem; height: 1.6rem; border-radius: 0.3rem; vertical-align: middle; print-color-adjust: exact }
.standing :global(svg) { width: 0.75rem; height: 0.75rem }
.alone { background: var(--primary); color: var(--primary-foreground) }
.linked { background: var(--selected); color: var(--primary-text) }
:is(.alone, .linked) :global(svg) { fill: currentColor }
.possible { color: var(--muted-foreground) }
.ruled_out { color: var(--input); opacity: 0.7 }
