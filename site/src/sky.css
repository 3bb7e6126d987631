.sky {
  position: fixed;
  inset: 0;
  z-index: -1;
  background:
    radial-gradient(60% 38% at 30% 96%, #ffd58a, #ffb06a00),
    linear-gradient(#1b1745, #43286b 34%, #8d3f78 60%, #dd6a68 80%, #f7a262 94%);
}

.night, .scenery { position: absolute; inset: 0; width: 100%; height: 100%; }
.night, .stars, .far-trees, .moon { transition: opacity 2s, fill 2s, translate 2s; }

.night { background: linear-gradient(#0f1238, #222a66 50%, #3c4a90 82%, #7a6aa6); opacity: var(--nightfall); }
.stars { fill: #fff3dc; opacity: calc(0.35 + 0.6 * var(--nightfall)); }
.far-trees { fill: color-mix(in oklab, #232554 calc(100% * var(--nightfall)), #5c2c57); }
.near-trees { fill: #1c122b; }

.moon {
  position: absolute;
  right: max(70px, 50vw - 630px);
  bottom: 8vh;
  width: 36vh;
  overflow: visible;
  background: radial-gradient(closest-side, #ffefc955 40%, #ffefc918 65%, #ffefc900);
  opacity: calc(4 * var(--nightfall));
  translate: 0 calc(8vh * (1 - var(--nightfall)));
}

.disc { fill: #fff1cf; }
.seas { fill: #efdcb4; }

.orbit {
  --radius: calc(16px + 100px * var(--distance));
  --lap: calc(14s + 16s * var(--distance));
  animation: wheel var(--lap) linear calc(-1 * var(--lap) * var(--head-start)) infinite;
  transform: rotate(calc(1turn * var(--head-start))) translateX(var(--radius)) rotate(calc(-1turn * var(--head-start)));
}

.distant-bat {
  fill: #0c0a1e;
  animation: appear 1.5s 2s backwards, beat calc(0.26s + 0.12s * var(--head-start)) ease-in-out infinite alternate;
}

@keyframes wheel {
  from { transform: rotate(0turn) translateX(var(--radius)) rotate(0turn); }
  to { transform: rotate(1turn) translateX(var(--radius)) rotate(-1turn); }
}

@keyframes appear { from { opacity: 0; } }
@keyframes beat { to { scale: 0.75 0.45; } }

@media (prefers-reduced-motion: reduce) { .orbit, .distant-bat { animation: none; } }
