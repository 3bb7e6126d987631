.finale { display: grid; gap: 12px; outline: none; }
p { margin: 0; }
.commentary { color: #ffeccb; font: italic 1.2rem var(--font-heading); }
.tip { color: var(--muted-foreground); font-size: 0.85rem; }

.tally { display: flex; gap: 2px; }
.wave-column {
  display: flex;
  flex: 1;
  flex-direction: column;
  align-items: center;
  justify-content: end;
  gap: 4px;
  min-width: 0;
  height: auto;
  padding: 8px 0 4px;
  border-radius: 10px;
  color: var(--wave);
  font-weight: 700;
}

.wave-column:hover, .wave-column[aria-current="true"] { background: var(--tile-hover); }
.dots { display: flex; flex-wrap: wrap-reverse; justify-content: center; gap: 3px; width: 23px; }
i { width: 10px; height: 10px; border: 1.5px solid; border-radius: 50%; transition: background 0.5s; }
.gone i { background: currentColor; }

a, .again button { min-height: 42px; }
.again { display: grid; grid-template-columns: 1fr 1fr; gap: 8px; }
.again button:nth-child(3) { grid-column: 1 / -1; }
.again button { border-color: var(--line); background: var(--tile); }

@media (forced-colors: active) {
  .wave-column { forced-color-adjust: none; border-color: ButtonText; outline-color: Highlight; color: ButtonText; }
  .wave-column, .wave-column:hover { background: ButtonFace; }
  .wave-column[aria-current="true"] { background: ButtonText; color: ButtonFace; }
}
