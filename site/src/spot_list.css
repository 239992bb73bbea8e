.spots { margin: 0; padding: 0; list-style: none }
.spots > li {
  position: relative; display: flex; gap: 0.8rem; margin: 0; padding: 0.8rem 0.5rem;
  border-block-end: 1px solid var(--border);
}
.spots > li:hover { background: var(--secondary) }
.body { display: flex; flex: 1; flex-wrap: wrap; gap: 0.4rem 1rem; justify-content: space-between; align-items: baseline; min-width: 0; padding-block-start: 0.2rem }
.body > a { color: inherit; font-weight: 600; text-decoration: none; overflow-wrap: anywhere }
.body > a::after { content: ""; position: absolute; inset: 0 }
.body > .row { --gap: 0.4rem 0.75rem; width: 100% }
