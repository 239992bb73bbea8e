.study { display: grid; grid-template-columns: minmax(0, 1fr) minmax(0, 1fr); gap: 2rem; align-items: start }

@media (min-width: 54.01rem) { .study > :global(:first-child) { position: sticky; inset-block-start: 4.5rem } }
@media (max-width: 54rem) { .study { grid-template-columns: minmax(0, 1fr); gap: 1rem } }
