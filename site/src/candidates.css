h3 { font-size: 0.9rem }
.chips { display: flex; flex-wrap: wrap; gap: 0.35rem; margin: 0; padding: 0; list-style: none }
.chips > li {
  display: flex; gap: 0.4rem; align-items: center; margin: 0; padding: 0.2rem 0.65rem 0.2rem 0.4rem;
  border: 1px solid var(--border); border-radius: 1rem; background: var(--card); font-size: 0.85rem;
}
.ruled-out > li { border-color: transparent; background: var(--secondary); color: var(--muted-foreground) }
.ruled-out s { display: flex }
.ruled-out :global(.swatch) { opacity: 0.45 }
.ruled-out small { font-weight: 700 }
.note { max-width: none }
.frozen { flex-wrap: nowrap; max-width: none }
.frozen > :global(svg) { flex: none }
