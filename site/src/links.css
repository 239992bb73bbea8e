.diagram { display: grid; grid-template-columns: auto minmax(2.5rem, 1fr) minmax(0, 24rem) }
ul { margin: 0; padding: 0; list-style: none }
.diagram > ul { display: grid; grid-auto-rows: 1fr }
.diagram li { display: grid; align-items: center; margin: 0; padding-block: 3px }
.diagram button { display: block; width: 100%; padding: 0; border-radius: var(--radius); background: none; text-align: start; white-space: normal }
.diagram li, path { transition: opacity 0.15s }
li.faded { opacity: 0.5 }

.element { display: flex; gap: 0.6rem; align-items: center; justify-content: end; text-align: end }
.words { font-weight: 600; line-height: 1.2 }
.words small { display: block; color: var(--muted-foreground); font-weight: 400 }
.element .symbol { width: 2.9rem; height: 2.9rem; border-width: 2px; border-radius: 0.45rem; font-size: 1.15rem }

.pigment {
  display: flex; gap: 0.25rem 0.6rem; align-items: center; min-height: 2.4rem; padding: 0.25rem 0.35rem 0.25rem 0.7rem;
  border: 1px solid var(--border); border-radius: var(--radius); background: var(--card); overflow-wrap: anywhere;
}
.pigment > .symbols { justify-content: end; margin-inline-start: auto }
.marked { border-color: var(--primary-text); background: var(--selected); font-weight: 600 }
.mark { display: inline-flex; flex: 1; gap: 0.25rem; align-items: center; color: var(--primary-text); font-size: 0.78rem; line-height: 1.15; overflow-wrap: normal }
.mark :global(svg) { flex: none; width: 0.8rem; height: 0.8rem; fill: currentColor }
[aria-pressed=true] :is(.pigment, .element .symbol) { outline: 2px solid var(--ring) }

.between { position: relative }
.between > svg { position: absolute; inset: 0; width: 100%; height: 100%; overflow: visible }
path { fill: none; stroke: var(--input); stroke-width: 1.5px; vector-effect: non-scaling-stroke }
path.only { stroke: var(--primary-text); stroke-width: 4px }
path.undecided { stroke: var(--warning-mark); stroke-dasharray: 5 4 }
path.faded { opacity: 0.12 }

.legend { display: flex; flex-wrap: wrap; gap: 0.25rem 1.25rem; color: var(--muted-foreground); font-size: 0.8rem }
.legend li { display: flex; gap: 0.4rem; align-items: center; margin: 0 }
.legend li::before { content: ""; width: 1.5rem; border-top: 2px solid var(--input) }
.legend .only::before { border-top: 4px solid var(--primary-text) }
.legend .undecided::before { border-top: 2px dashed var(--warning-mark) }

@media (max-width: 44rem) {
  .diagram { grid-template-columns: auto minmax(2.5rem, 1fr) minmax(0, 10.5rem) }
  .element { gap: 0.35rem }
  .element .symbol { width: 2.4rem; height: 2.4rem; font-size: 1rem }
  .pigment > .symbols { display: none }
  .words { font-size: 0.75rem }
  .pigment { flex-direction: column; gap: 0; align-items: start; justify-content: center }
  .mark { flex: none }
}
