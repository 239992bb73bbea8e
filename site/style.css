@import "stet/look";

/* Ultramarine, on the warm grays of a primed canvas. The rest of the color is left to the paint. */
@palette { color: #2b46a8; gray: warm }

:root {
  --font-heading: "Iowan Old Style", "Palatino Linotype", Palatino, Georgia, "Liberation Serif", serif;
  --radius: 0.5rem;
}

h1 { font-size: 2rem; font-weight: 600; letter-spacing: -0.01em; overflow-wrap: anywhere }
h2 { font-family: var(--font-heading); font-size: 1.35rem; font-weight: 600 }
.brand { font-family: var(--font-heading); font-size: 1.15rem }
.account-menu { height: auto; text-align: start; line-height: 1.2 }
.account-menu small { display: block; color: var(--muted-foreground); font-weight: 400 }
.field-row { display: flex; flex-wrap: wrap; gap: 1rem }
.field-row > * { flex: 1 1 11rem }
.field-row > :has([type=color]) { flex: 0 0 auto }
.row-actions { display: flex; justify-content: end }
.people > li { align-items: center; gap: 0.75rem }
.people > li > * { align-self: center }
.short-form { max-width: 28rem }

/* Work that was entered earlier, and not saved */
.draft { display: flex; flex-wrap: wrap; gap: 0.5rem 0.75rem; align-items: center; padding: 0.5rem 0.8rem; border-radius: var(--radius); background: var(--warning-soft) }
.draft:empty { display: none }
.draft > * { margin: 0; overflow-wrap: anywhere }
.draft > p { flex: 1 1 16rem; max-width: none }

/* A layer's name can be long, and a palette that has layers is crowded. */
.alert, .form-error, .field-error, dialog h2 { overflow-wrap: anywhere }
.places [role=menuitem] { height: auto; padding-block: 0.4rem; white-space: normal; overflow-wrap: anywhere }
.wrapped :is(th, th *, td:first-child) { white-space: normal; overflow-wrap: anywhere }
.wrapped th { vertical-align: bottom }
.wrapped th button { height: auto; text-align: start }

/* Before someone is in */
.doorway { padding-block-start: 14vh }
.notice-page { display: grid; gap: 1rem; justify-items: center; max-width: 32rem; margin-inline: auto; padding: 14vh 1rem; text-align: center }
.notice-page > svg { width: 2.5rem; height: 2.5rem; color: var(--primary-text) }
.welcome {
  display: grid; grid-template-columns: repeat(auto-fit, minmax(min(20rem, 100%), 1fr));
  gap: 2rem 4rem; align-content: center; align-items: center;
  max-width: 60rem; min-height: 100dvh; margin-inline: auto; padding: 1.5rem;
}
.welcome h1 { font-size: clamp(2.2rem, 6vw, 3.4rem); line-height: 1.05 }
.welcome h1 + p { color: var(--muted-foreground); font-size: 1.1rem }
.paint-chips { display: flex; gap: 0.4rem; align-items: end }
.paint-chips span { width: 2.2rem; height: 4.5rem; border-radius: 0.3rem 0.3rem 1.1rem 1.1rem }
.paint-chips :nth-child(1) { background: #2b46a8 }
.paint-chips :nth-child(2) { background: #3f7fb5 }
.paint-chips :nth-child(3) { background: #3d9970 }
.paint-chips :nth-child(4) { background: #ecd05c }
.paint-chips :nth-child(5) { background: #c8922f }
.paint-chips :nth-child(6) { background: #d9381e }
.paint-chips :nth-child(7) { background: #63452c }

.sign-in { width: 100%; max-width: 24rem; margin-inline: auto }
.signed-out { visibility: hidden }
.sign-in-again { width: 26rem; border: 0; background: none; box-shadow: none }
.sign-in-again[open] { display: grid; gap: 1rem }
.sign-in-again > .row { order: -1 }
.sign-in-again::backdrop { background: var(--background) }

/* An element's symbol in running text, and its tile in a periodic table */
.symbols { display: inline-flex; flex-wrap: wrap; gap: 0.25rem; vertical-align: middle }
.symbol {
  display: inline-grid; place-items: center; min-width: 1.9rem; height: 1.6rem;
  border: 1px solid var(--border); border-radius: 0.3rem; background: var(--muted);
  color: var(--foreground); font-size: 0.8rem; font-weight: 600;
}
.tile {
  position: relative; display: flex; align-items: center; justify-content: center; width: 100%; height: 2.3rem; padding: 0;
  border: 1px solid var(--border); border-radius: 0.3rem; background: var(--card);
  color: var(--muted-foreground); font-size: 0.85rem; font-weight: 500; cursor: pointer;
}
:where(.usual) > .tile { border-color: var(--input); color: var(--foreground); font-weight: 700 }
.tile:hover { border-color: var(--ring) }
.tile > input { position: absolute; inset: 0; width: 100%; height: 100%; margin: 0; opacity: 0; cursor: inherit }
.tile:has(:checked) { border-color: var(--primary); background: var(--primary); color: var(--primary-foreground) }
.tile:has(:focus-visible) { outline: 2px solid var(--ring); outline-offset: 1px }

/* It hangs from the top, so that its tiles stay under the pointer as a warning comes and goes. */
dialog.roomy { width: 54rem; margin-block-start: 4dvh; max-width: calc(100vw - 1.5rem) }

/* Pins sit on paint of any color, so theirs don't change with the theme. */
.framed { overflow: hidden; background: var(--secondary); border-radius: var(--radius); box-shadow: 0 1px 10px rgb(0 0 0 / 0.2) }
.framed .zoomable-fit { width: 100% }

/* A pin at the picture's edge hangs over the mount, and the buttons are below that. */
.mount { padding: 1.25rem }
.framed .zoomable-buttons { position: static; justify-content: end; padding: 0.25rem 0.5rem }
.pinboard { position: relative; isolation: isolate; container-type: inline-size }

/* On a small picture the pins are smaller too, so that neighbors don't cover each other. */
.pinboard .pin { --pin-size: clamp(1.15rem, 6cqw * var(--zoom, 1), 1.75rem) }
.placed { position: absolute; translate: -50% -50%; scale: calc(1 / var(--zoom, 1)) }
.placed:has([aria-current]) { z-index: 1 }
.pin {
  --pin-size: 1.75rem;
  display: grid; flex: none; place-items: center; min-width: var(--pin-size); height: var(--pin-size); padding: 0;
  border: 2px solid #fff; border-radius: 1rem; box-shadow: 0 0 0 1px rgb(0 0 0 / 0.35);
  background: #24211c; color: #fff; font-size: min(0.8rem, 0.6 * var(--pin-size)); font-weight: 700; line-height: 1; text-decoration: none;
  print-color-adjust: exact;
}
.pin.no_findings { background: #fff; color: #24211c }
.pin.undecided { background: #f5b83d; color: #24211c }
.pin.unexplained { background: #c4271c }
.pin[aria-current] { box-shadow: 0 0 0 3px #5b7cf0, 0 0 0 4px #fff }

/* What the findings say of an element */
.tile.found { border-color: var(--success); background: var(--success); color: var(--background) }
.tile.absent { border-color: var(--muted-foreground); background: var(--muted-foreground); color: var(--background) }
.symbol.found { border-color: var(--success-mark); background: var(--success-soft); color: var(--success) }
:is(.symbol, .tile).not_testable { border: 1px dashed var(--ink-1); background: var(--tint-1); color: var(--ink-1) }
.symbol.absent { border-color: var(--border); background: var(--secondary); color: var(--muted-foreground) }
.symbol.undecided { border: 1px dashed var(--warning-mark); background: var(--warning-soft); color: var(--warning) }
.symbol.unexplained { border-color: var(--destructive); background: var(--destructive-soft); color: var(--destructive) }
