.hint { display: grid; gap: 12px; outline: none; }
ol { display: grid; gap: 5px; margin: 0; padding-left: 1.4em; }
li { margin: 0; }
li::marker { color: var(--hint); font-size: 0.85em; }
.single { padding-left: 0; list-style: none; }

.go-back { border: 1px solid var(--line); background: var(--tile); box-shadow: none; }
.go-back:hover { background: var(--tile-hover); }

/* This keeps its width as its name changes, or Go back would slide under the thumb. */
.primary:has(+ .go-back) { min-width: 9em; }
