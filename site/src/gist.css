.badge { max-width: 100%; white-space: normal; overflow-wrap: anywhere }
.marked { position: relative; display: inline-flex; gap: 0.3rem; align-items: center }
.marked :global(svg) { width: 0.8rem; height: 0.8rem; color: var(--primary-text); fill: currentColor }
