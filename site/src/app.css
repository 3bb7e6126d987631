.page { display: grid; grid-template-rows: auto 1fr; min-height: 100dvh; overflow: clip; }

header { position: relative; z-index: 1; display: flex; align-items: center; gap: 6px; padding: 14px 28px 6px; }
h1 { flex: 1; margin: 0; color: #ffeccb; font-size: 1.6rem; font-weight: 500; font-style: italic; }

main {
  display: grid;
  grid-template-columns: minmax(0, 1fr) 380px;
  align-items: start;
  gap: 28px;
  width: 100%;
  max-width: 1400px;
  margin: 0 auto;
  padding: 8px 28px 20px;
}

.stage { position: sticky; top: 0; display: grid; grid-template: 100% / 100%; align-items: center; height: calc(100dvh - 92px); min-height: 240px; }
.stage.lesson { min-height: 160px; }

/* If a hint could lengthen the page, scrolling to it and back would move the pad. */
@media (width > 820px) and (height > 560px) {
  .page { grid-template-rows: auto minmax(0, 1fr); height: 100dvh; }
  main { grid-template-rows: 100%; padding-bottom: 8px; }
}

@media (max-width: 820px), (max-height: 560px) {
  header { padding: 8px 8px 0 14px; gap: 0; }
  header button { padding-inline: 8px; }
  h1 { font-size: 1.1rem; line-height: 1.1; }
  main { grid-template-columns: minmax(0, 1fr) 330px; gap: 12px; padding: 4px 12px 8px; }
  .stage { height: calc(100dvh - 60px); }
}

/* The roost keeps its place and size here, however tall the panel below it becomes. */
@media (max-width: 820px) and (orientation: portrait), (max-width: 566px) {
  main { grid-template: 1fr auto / minmax(0, 1fr); gap: 0; padding: 0; }
  .stage { position: static; height: min(96vw, max(48dvh, 100dvh - 400px)); padding: 0 4px; }
  .stage.lesson { height: min(96vw, max(34dvh, 100dvh - 460px)); }
}
