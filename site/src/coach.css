.hint { display: grid; gap: 12px; }
ol { display: grid; gap: 5px; margin: 0; padding-left: 1.4em; }
li { margin: 0; }
li::marker { color: var(--hint); font-size: 0.85em; }
.single { padding-left: 0; list-style: none; }

@media (max-width: 820px) { ol { max-height: 30dvh; overflow-y: auto; } }
