/* A tall stack scrolls, so that the conclusions stay in sight below it. */
.strata :global([role=tablist]) { display: grid; grid-template-columns: minmax(0, 1fr); grid-auto-rows: max-content; gap: 0; max-height: 45dvh; padding: 3px; margin: -3px; border: 0; box-shadow: none; overflow-y: auto }
.strata :global([role=tab]) {
  display: flex; flex-wrap: wrap; gap: 0.3rem 0.75rem; justify-content: start; align-items: center;
  width: 100%; height: auto; min-height: 2.75rem; margin: 0; padding: 0.45rem 0.75rem;
  border: 1px solid var(--border); border-inline-start: 0.4rem solid var(--input); border-radius: 0;
  background: var(--card); color: var(--foreground); box-shadow: none; font-weight: 400; text-align: start; white-space: normal;
}
.strata :global([role=tab]:nth-child(odd)) { background: var(--secondary) }
.strata :global([role=tab]:nth-child(n + 3)) { border-block-start: 0 }
.strata :global([role=tab]:first-child) { margin-block-end: 0.5rem; border-radius: var(--radius); background: var(--card) }
.strata :global([role=tab][aria-selected=true]) { border-inline-start-color: var(--primary); background: var(--selected) }
.name { flex: 0 1 auto; min-width: 6rem; overflow-wrap: anywhere }
.not-placed { flex-wrap: nowrap; max-width: none }
.not-placed > :global(svg) { flex: none }
.heading { flex-wrap: nowrap; min-height: 2.25rem }
.viewing { color: var(--primary-text); overflow-wrap: anywhere }

@media print {
  .strata :global([role=tablist]) { max-height: none }
}
