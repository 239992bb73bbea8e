.photo { display: block; width: 100%; min-height: 3rem; border-radius: 0 }
.blank-canvas {
  display: grid; place-items: end start; width: 100%; aspect-ratio: 4 / 3; padding: 0.6rem 0.8rem;
  color: #5c5446; font-size: 0.85rem;
  background:
    repeating-linear-gradient(0deg, rgb(0 0 0 / 0.035) 0 1px, transparent 1px 4px),
    repeating-linear-gradient(90deg, rgb(0 0 0 / 0.035) 0 1px, #e9e1cf 1px 4px), #e9e1cf;
}
.photo-actions { justify-content: center }
.alert, h2 { overflow-wrap: anywhere }
.earlier { display: grid; grid-template-columns: repeat(auto-fill, minmax(min(14rem, 100%), 1fr)); gap: 1.5rem 1rem; padding: 0; list-style: none }
.earlier > li { display: grid; grid-template-rows: auto 1fr auto; gap: 0.4rem; margin: 0; overflow-wrap: anywhere }
.earlier img { width: 100%; height: 11rem; object-fit: contain; background: var(--secondary) }
