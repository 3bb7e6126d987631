.panel {
  position: relative;
  display: flex;
  flex-direction: column;
  gap: 16px;
  padding: 20px;
  border: 1px solid var(--line);
  border-radius: 22px;
  background: rgb(24 16 44 / 0.94);
  box-shadow: 0 18px 50px rgb(15 8 30 / 0.4);
}

h2, p { margin: 0; }
h2 { font-size: 1.4rem; line-height: 1.2; }

.standing { display: grid; gap: 4px; }
.standing p { color: var(--muted-foreground); font-size: 0.85rem; }
progress { width: 100%; height: 5px; margin-top: 4px; background: var(--line); }
progress::-webkit-progress-bar { background: none; }

.advice { color: #ffeccb; font-size: 0.96rem; line-height: 1.45; }
.clash { color: #ffb0b8; }
.tip { color: var(--muted-foreground); }

.tools { display: flex; gap: 4px; }
.tools button {
  flex: 1;
  flex-direction: column;
  gap: 3px;
  min-width: 0;
  height: auto;
  padding: 7px 0 5px;
  border: 0;
  background: none;
  box-shadow: none;
  font-size: 0.78rem;
  white-space: nowrap;
  touch-action: manipulation;
}

.tools .ask { color: var(--hint); }
.tools button:enabled:hover { background: var(--tile-hover); }

.message { padding-top: 14px; border-top: 1px solid var(--line); font-size: 0.94rem; line-height: 1.45; }

@media (forced-colors: active) {
  progress { forced-color-adjust: none; height: 9px; border: 1px solid CanvasText; background: Canvas; }
  progress::-webkit-progress-value { background: CanvasText; }
  progress::-moz-progress-bar { background: CanvasText; }

  /* A frame stands in for the red. */
  .clash { padding: 0 8px; border: 2px solid; }
}
