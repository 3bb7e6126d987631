.page { display: grid; grid-template-rows: auto 1fr; min-height: 100dvh; overflow: clip; }

header { position: relative; z-index: 1; display: flex; align-items: center; gap: 6px; padding: 14px 28px 6px; }
h1 { flex: 1; margin: 0; color: #ffeccb; font-size: 1.6rem; font-weight: 500; font-style: italic; }

/* The columns and the stage's height are in ../windows.css, with all else that depends on the window's size. */
main { display: grid; align-items: start; width: 100%; max-width: 1400px; margin: 0 auto; }
.stage { position: sticky; top: 0; display: grid; grid-template: 100% / 100%; align-items: center; min-height: 240px; }
.stage.lesson { min-height: 160px; }
