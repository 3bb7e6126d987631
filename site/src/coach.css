.hint { display: grid; gap: 12px; outline: none; }
ol { display: grid; gap: 5px; margin: 0; padding-left: 1.4em; }
li { margin: 0; }
li::marker { color: var(--hint); font-size: 0.85em; }
.single { padding-left: 0; list-style: none; }

.go-back { border: 1px solid var(--line); background: var(--tile); box-shadow: none; }
.go-back:hover { background: var(--tile-hover); }

/* This keeps its width as its name changes, or Go back would slide under the thumb. */
.primary:has(+ .go-back) { min-width: 9em; }

/* Beside the pad, the steps scroll if they're short of room, and the buttons stay in view. */
@media (width > 820px) and (height > 560px) {
  .hint { grid-template-rows: minmax(1lh, auto) auto; min-height: 0; }
  ol { overflow-y: auto; }
}

@media (max-width: 820px) { ol { max-height: 30dvh; overflow-y: auto; } }
