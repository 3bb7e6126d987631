/* Every rule of ours that depends on the window's size is in this file. There are three layouts:

     Wide      Over 820 pixels wide and over 560 high, as on a laptop. The panel is beside the
               roost, and shows the pad and a hint together.
     Stacked   Up to 566 wide, or up to 820 wide and upright, as on a phone or a tablet. The panel
               is below the roost.
     Sideways  Any other window, such as a phone on its side. The panel is beside the roost.

   Stacked and sideways windows are both called small. A window gets each block below whose query
   it meets, and a later block overrides an earlier one. Stet's look has one limit of its own: up
   to 48rem wide, it hides what's `wide-only`, such as the words beside the help's icon.

   The views' own sheets come after this one, so each selector here names a parent to outrank them. */

/* Wide. At 820 pixels across, the panel and three gaps would leave the roost 356, which is less
   than a phone gives it. At 560 high, the header, the pad and a few lines of a hint only just fit. */
@media (width > 820px) and (height > 560px) {
  /* If a hint could lengthen the page, scrolling to it and back would move the pad. */
  body .page { grid-template-rows: auto minmax(0, 1fr); height: 100dvh; }
  .page main { grid-template: 100% / minmax(0, 1fr) 380px; gap: 28px; padding: 8px 28px; }

  /* The header takes 52 of these 92 pixels, and the rest is space above and below the roost. */
  .page .stage { height: calc(100dvh - 92px); }

  /* A hint has to make do with the room below the pad. Its steps scroll, and its buttons stay in view. */
  .page .panel { max-height: 100%; overflow-y: auto; }
  .panel .message { display: flex; flex-direction: column; min-height: 0; }
  .panel .hint { grid-template-rows: minmax(1lh, auto) auto; min-height: 0; }
  .hint ol { overflow-y: auto; }

  /* A lesson's advice, the pad and the shortest hint end about 700 pixels down, so up to 820 a
     longer hint would have little room. The advice makes way, from where that moves no button. */
  @media (height <= 820px) {
    .panel .advice, .panel .message { order: 1; }
    .panel.coaching .advice { display: none; }
  }
}

/* Small, or wide and up to 700 pixels high. Below that height, the panel's usual spacing would
   leave a hint only a few lines. */
@media (width <= 820px), (height <= 700px) {
  .page .panel { gap: 8px; padding: 12px 14px; }
  .panel .standing { grid-template-columns: 1fr auto; align-items: baseline; }
  .standing h2 { font-size: 1.1rem; }
  .standing progress { grid-column: 1 / -1; margin: 0; }
  .panel .advice { font-size: 0.86rem; line-height: 1.35; }
  .panel .message { padding-top: 8px; font-size: 0.88rem; }
}

/* Small. This is the sideways layout, which the next block turns into the stacked one. */
@media (width <= 820px), (height <= 560px) {
  .page > header { padding: 8px 8px 0 14px; gap: 0; }
  .page > header button { padding-inline: 8px; }
  .page h1 { font-size: 1.1rem; line-height: 1.1; }
  .page main { grid-template-columns: minmax(0, 1fr) 330px; gap: 12px; padding: 4px 12px 8px; }

  /* The header takes 40 of these 60 pixels, and the rest is space above and below the roost. */
  .page .stage { height: calc(100dvh - 60px); }

  .panel .pad { gap: 8px; }
  .pad legend { font-size: 0.78rem; }
  .pad :not(.timing) > legend { margin-bottom: 3px; }
  .pad .timing { gap: 3px; }
  .pad .choose { flex-direction: row; gap: 4px; padding: 3px 2px; font-size: 0.82rem; }
  .pad .choose svg { width: 38px; height: 38px; }

  /* This keeps its height, or the pad would move under the thumb as its words changed. */
  .panel .message { min-height: 3.6em; }

  /* A hint takes the pad's place and a clash covers the title, so that each is read with the roost in view. */
  .panel.coaching :is(.advice, .writing, .tools) { display: none; }
  .panel.coaching .message { border: 0; }
  .panel .clash {
    position: absolute;
    inset: -6px 0 auto;
    display: flex;
    align-items: center;
    min-height: 50px;
    padding: 6px 16px;
    border-radius: 21px 21px 0 0;
    background: #6b1c31;
    color: white;
    line-height: 1.3;
  }

  /* With forced colors the progress bar is taller, and the clash has to cover that too. */
  @media (forced-colors: active) { .panel .clash { min-height: 54px; padding: 0 8px; } }
}

/* Stacked. At 566 pixels across, a panel beside the roost and three gaps would leave it 200, where
   a bat of the largest roost is barely over 20 wide. */
@media (width <= 566px), (width <= 820px) and (orientation: portrait) {
  .page main { grid-template: 1fr auto / minmax(0, 1fr); gap: 0; padding: 0; }

  /* The roost keeps its place and size, however tall the panel becomes. If it can, it leaves 400
     pixels for the header's 40 and the panel's usual 360, and 460 where a lesson adds its advice. */
  .page .stage { position: static; height: min(96vw, max(48dvh, 100dvh - 400px)); padding: 0 4px; }
  .page .stage.lesson { height: min(96vw, max(34dvh, 100dvh - 460px)); }

  .page .panel { border-width: 1px 0 0; border-radius: 22px 22px 0 0; }
  .sky .moon { top: 30px; right: -3vw; bottom: auto; width: 36vw; }
}

/* Stacked, or sideways and up to 820 pixels wide. A long hint's steps scroll here too. */
@media (width <= 820px) {
  .hint ol { max-height: 30dvh; overflow-y: auto; }
}

/* A dialog goes by its own width, which is 600 pixels where there's room. In a window up to 560
   wide, it's too narrow for two columns. */
@media (width <= 560px) {
  .modal figure { grid-template-columns: 1fr; gap: 8px; }
  .modal .shelves { grid-template-columns: 1fr; }
}
