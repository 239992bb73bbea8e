/* On a phone the list scrolls, so that the question and the buttons stay in sight. */
.choices { display: grid; grid-template-columns: repeat(auto-fill, minmax(9rem, 1fr)); gap: 0.7rem 0.75rem; max-height: max(50dvh, 100dvh - 20rem); padding: 3px; overflow-y: auto }
