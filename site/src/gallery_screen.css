input[type=search] { width: 16rem; max-width: 65% }

.gallery {
  display: grid; grid-template-columns: repeat(auto-fill, minmax(min(19rem, 100%), 1fr)); gap: 1.5rem;
  padding: 0; list-style: none;
}
.gallery > li { position: relative; margin: 0; padding: 0; overflow: hidden }
.gallery > li:hover { border-color: var(--ring) }
.mat { display: grid; height: 15rem; overflow: hidden; background: var(--secondary) }
.mat > :global(*) { height: 15rem; aspect-ratio: auto; object-fit: cover }
.caption { display: grid; gap: 0.4rem; padding: 1rem; overflow-wrap: anywhere }
.caption > * { margin: 0 }
h2 a { color: inherit; text-decoration: none }
h2 a::after { content: ""; position: absolute; inset: 0 }
.tally { --gap: 0.4rem; font-size: 0.85rem }
