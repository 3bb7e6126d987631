.layer, .below-header { position: relative; grid-area: 1 / 1; width: 100%; height: 100%; overflow: visible; }

/* On a phone the stage begins right at the foot of the title, so this leaves a little space. */
.below-header { display: grid; grid-template: 100% / 100%; align-items: center; clip-path: inset(2px -100vw -100vh); }

.board { touch-action: pinch-zoom; user-select: none; -webkit-user-select: none; }
.hollow { fill: var(--ink); transition: fill 0.3s; }
.hollow[data-wave] { fill: color-mix(in oklab, oklch(from var(--wave) 0.4 0.12 h) 45%, var(--ink)); }
.hollow.clashing { fill: #7c1f35; }

/* A cell clears once its bat is out of it. Unlike a transition, this ends as soon as the bat is back. */
.hollow.vacated { --glow: oklab(from var(--wave) l a b); animation: clear 1s 1.4s forwards; }

/* The glow is in oklab, as the cell's color is, because Chromium flashes red on the way to a plain one. */
@keyframes clear { 30% { fill: var(--glow); } to { fill: var(--glow); fill-opacity: 0.1; } }

.perch { cursor: pointer; outline: none; -webkit-tap-highlight-color: transparent; }
.target { fill: transparent; }
@media (hover: hover) { .perch:hover .target { fill: rgb(255 255 255 / 0.07); } }

.selection, .wingtip { stroke: #fff6e0; stroke-linejoin: round; pointer-events: none; }
.selection { fill: rgb(255 246 224 / 0.04); stroke-width: 4; }
.board:has(:focus-visible) .selection { stroke-width: 6; }
.wingtip { fill: rgb(255 246 224 / 0.07); stroke-width: 2; stroke-dasharray: 5 5; opacity: 0.75; }

.cross { fill: none; stroke: var(--own-wings); stroke-width: 2.4; stroke-linecap: round; rotate: var(--slant); }

/* A note is square and colorless, where a number is round and has its wave's color. */
.note rect { fill: var(--ink); stroke: color-mix(in oklab, var(--pencil) 55%, var(--ink)); stroke-width: 1.2; }
.note text { fill: var(--pencil); font: 600 25px var(--font-sans); letter-spacing: -0.5px; text-anchor: middle; }

.alarm circle { fill: #e5304f; stroke: white; stroke-width: 1.5; }
.alarm text { fill: white; font: 700 15px var(--font-sans); text-anchor: middle; }

.hint-marks { pointer-events: none; }
.hint-marks .cross { stroke: var(--hint); }
.letter path { fill: none; stroke: var(--hint); stroke-width: 2.5; stroke-linejoin: round; }
.letter rect { fill: var(--hint); }
.letter text { fill: var(--ink); font: 700 19px var(--font-sans); text-anchor: middle; }

/* Forced colors change the sky and not the cells, so no one color of dash would show on both. */
.wingtip-backing { display: none; }
@media (forced-colors: active) {
  .wingtip-backing { display: inline; fill: none; stroke: Canvas; stroke-width: 4.5; stroke-linejoin: round; }
  .wingtip { fill: none; stroke: CanvasText; stroke-width: 2.5; opacity: 1; }
  .selection { filter: drop-shadow(0 0 1px var(--ink)) drop-shadow(0 0 1px var(--ink)); }
}
