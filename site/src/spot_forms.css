.spot-fields { display: grid; grid-template-columns: minmax(0, 2fr) minmax(0, 1fr); gap: 1.5rem; align-items: start }
.spot-fields :global(.pinboard) { cursor: crosshair }
.spot-fields :global(.placed) { pointer-events: none }
.other { opacity: 0.65 }
.crosshair {
  display: block; width: 1.9rem; height: 1.9rem; border: 3px solid #fff; border-radius: 50%;
  background: radial-gradient(circle, #fff 0 2px, #000 2px 3px, transparent 3.5px);
  box-shadow: 0 0 0 3px #5b7cf0, inset 0 0 0 1px #000;
}

@media (max-width: 44rem) { .spot-fields { grid-template-columns: minmax(0, 1fr) } }
