.study { display: grid; grid-template-columns: minmax(0, 1fr) minmax(0, 1fr); gap: 2rem; align-items: start }

@media (max-width: 54rem) { .study { grid-template-columns: minmax(0, 1fr); gap: 1rem } }
