.swatch {
  display: inline-block; flex: none; width: 1.15em; height: 1.15em;
  border-radius: 55% 45% 50% 50% / 50% 55% 45% 50%;
  box-shadow: inset 0 0 0 1px rgb(110 110 110 / 0.45);
  print-color-adjust: exact;
}
.pigment-label { display: inline-flex; gap: 0.5em; align-items: center }

.periodic-table { display: grid; grid-template-columns: repeat(18, minmax(0, 1fr)); gap: 3px }
.periodic-table > div { grid-area: var(--row) / var(--column) }

@media (max-width: 44rem) {
  .periodic-table { grid-template-columns: repeat(auto-fill, minmax(2.6rem, 1fr)); max-height: 15rem; padding: 3px; overflow-y: auto }
  .periodic-table > div { grid-area: auto }
  .periodic-table > .usual { order: -1 }
}
