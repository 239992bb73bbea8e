.workbench { display: grid; grid-template-columns: minmax(0, 1fr) 21rem; grid-template-rows: auto 1fr; gap: 2rem 2.5rem; align-items: start }
.workbench > aside { grid-area: 1 / 2 / span 2; display: grid; gap: 1rem }
.workbench > section { margin: 0; padding: 0; border: 0 }
.workbench > section, .workbench :global([role=tabpanel]) {
  display: grid; grid-template-columns: minmax(0, 1fr); gap: 0.75rem;
  & > :global(*) { margin: 0 }
  & > :global(h3) { margin-block-start: 0.75rem }
  & > :global(.alert + hgroup) { margin-block-start: 0.5rem }
}

@media (max-width: 60rem) {
  .workbench { grid-template-columns: minmax(0, 1fr) }
  .workbench > aside { grid-area: auto }
}
