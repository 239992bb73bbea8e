.tools { display: flex; flex-wrap: wrap; gap: 0.75rem 1.25rem; align-items: end }
.layer { max-width: 11rem }
.layer select { width: 100%; text-overflow: ellipsis }
.brushes { display: grid; gap: 0.4rem }
.segmented .tile { width: 0.9rem; height: 0.9rem; border-radius: 0.2rem }
button.tile { min-width: 0; min-height: 0; box-shadow: none }
.preview p { margin: 0; overflow-wrap: anywhere }
