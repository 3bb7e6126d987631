.panel {
  position: relative;
  display: flex;
  flex-direction: column;
  gap: 16px;
  padding: 20px;
  border: 1px solid var(--line);
  border-radius: 22px;
  background: rgb(24 16 44 / 0.94);
  box-shadow: 0 18px 50px rgb(15 8 30 / 0.4);
}

h2, p { margin: 0; }
h2 { font-size: 1.4rem; line-height: 1.2; }

.standing { display: grid; gap: 4px; }
.standing p { color: var(--muted-foreground); font-size: 0.85rem; }
progress { width: 100%; height: 5px; margin-top: 4px; background: var(--line); }
progress::-webkit-progress-bar { background: none; }

.advice { color: #ffeccb; font-size: 0.96rem; line-height: 1.45; }
.clash { color: #ffb0b8; }
.tip { color: var(--muted-foreground); }

.tools { display: flex; gap: 4px; }
.tools button {
  flex: 1;
  flex-direction: column;
  gap: 3px;
  min-width: 0;
  height: auto;
  padding: 7px 0 5px;
  border: 0;
  background: none;
  box-shadow: none;
  font-size: 0.78rem;
  white-space: nowrap;
  touch-action: manipulation;
}

.tools .ask { color: var(--hint); }
.tools button:enabled:hover { background: var(--tile-hover); }

.message { padding-top: 14px; border-top: 1px solid var(--line); font-size: 0.94rem; line-height: 1.45; }

/* Here the pad stays on show with a hint, so the hint has to make do with the room that's below it. */
@media (width > 820px) and (height > 560px) {
  .panel { max-height: 100%; overflow-y: auto; }
  .message { display: flex; flex-direction: column; min-height: 0; }

  /* The advice has to make way for a hint, so it goes where that moves no button. */
  @media (max-height: 820px) {
    .advice, .message { order: 1; }
    .coaching .advice { display: none; }
  }
}

@media (max-width: 820px), (max-height: 700px) {
  .panel { gap: 8px; padding: 12px 14px; }
  h2 { font-size: 1.1rem; }
  .standing { grid-template-columns: 1fr auto; align-items: baseline; }
  progress { grid-column: 1 / -1; margin: 0; }
  .advice { font-size: 0.86rem; line-height: 1.35; }
  .message { padding-top: 8px; font-size: 0.88rem; }
}

@media (max-width: 820px), (max-height: 560px) {
  /* This keeps its height, or the pad would move under the thumb as its words changed. */
  .message { min-height: 3.6em; }

  /* A hint takes the pad's place and a clash covers the title, so that each is read with the roost in view. */
  .coaching :is(.advice, .writing, .tools) { display: none; }
  .coaching .message { border: 0; }
  .clash {
    position: absolute;
    inset: -6px 0 auto;
    display: flex;
    align-items: center;
    min-height: 50px;
    padding: 6px 16px;
    border-radius: 21px 21px 0 0;
    background: #6b1c31;
    color: white;
    line-height: 1.3;
  }
}

@media (max-width: 820px) and (orientation: portrait), (max-width: 566px) {
  .panel { border-width: 1px 0 0; border-radius: 22px 22px 0 0; }
}

@media (forced-colors: active) {
  progress { forced-color-adjust: none; height: 9px; border: 1px solid CanvasText; background: Canvas; }
  progress::-webkit-progress-value { background: CanvasText; }
  progress::-moz-progress-bar { background: CanvasText; }

  /* A frame stands in for the red. On a phone it has to cover the taller bar too. */
  .clash { padding: 0 8px; border: 2px solid; }
  @media (max-width: 820px), (max-height: 560px) { .clash { min-height: 54px; } }
}
