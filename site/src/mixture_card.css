.mixtures { --gap: 0.6rem }
.mixture { display: grid; justify-content: stretch; gap: 0.35rem; width: 100%; padding: 0.6rem 0.7rem; border: 1px solid var(--border); border-radius: var(--radius); text-align: start; white-space: normal }
.mixture:hover { border-color: var(--ring) }
.mixture[aria-pressed=true] { border-color: var(--ring); background: var(--selected) }
.part { position: relative; display: flex; flex-wrap: wrap; gap: 0.1rem 0.4rem; align-items: center; padding-inline-start: 1.1rem; font-size: 0.85rem }
.part + .part::before { content: "+"; position: absolute; inset-block-start: 0; inset-inline-start: 0; font-weight: 700 }
