.pad { display: grid; gap: 14px; }
fieldset { display: block; min-width: 0; margin: 0; padding: 0; border: 0; }
legend { margin-bottom: 6px; padding: 0; font-size: 0.85rem; font-weight: 600; }
legend small { font: inherit; font-weight: 400; color: var(--muted-foreground); }

button { min-width: 0; height: auto; box-shadow: none; touch-action: manipulation; }
button:disabled { opacity: 0.35; }
button:disabled[aria-pressed="true"] { opacity: 0.8; }

/* A legend that floats is laid out like any other child, so the two buttons can share its row. */
.timing { display: grid; grid-template-columns: 1fr auto; align-items: end; gap: 6px; }
.timing legend { float: left; margin: 0; }
.bounds { display: flex; gap: 4px; }
.bounds button { min-width: 64px; min-height: 30px; padding: 0 14px; border-radius: 9px; font-size: 0.82rem; }

.waves { display: flex; grid-column: 1 / -1; gap: 4px; }
.wave {
  flex: 1;
  min-height: 44px;
  padding: 0;
  border: 1px solid color-mix(in oklab, var(--wave) 45%, transparent);
  background: color-mix(in oklab, var(--wave) 10%, transparent);
  color: var(--wave);
  font-size: 1.25rem;
  font-weight: 700;
}

.wave.dimmed { border-color: var(--line); background: none; color: color-mix(in oklab, var(--wave) 55%, transparent); }
.wave:enabled:hover { background: color-mix(in oklab, var(--wave) 25%, transparent); }
.wave[aria-pressed="true"], .wave[aria-pressed="true"]:enabled:hover { background: var(--wave); color: var(--ink); }

.axes { display: grid; grid-template-columns: repeat(3, 1fr); gap: 6px; }
.axis { display: grid; gap: 2px; }
.axis button, .bounds button { border: 1px solid var(--line); background: var(--tile); color: var(--foreground); }
.axis button:enabled:hover, .bounds button:enabled:hover { background: var(--tile-hover); }
.axis button[aria-pressed="true"] { border-color: var(--own-wings); background: rgb(127 208 240 / 0.2); }
.bounds button[aria-pressed="true"], .bounds button[aria-pressed="true"]:enabled:hover { background: var(--pencil); color: var(--ink); }
.choose { flex-direction: column; gap: 2px; padding: 8px 4px 6px; border-radius: 12px 12px 3px 3px; }
.choose svg { width: 56px; height: 56px; }
.cell { fill: var(--ink); stroke: #8a5a3f; stroke-width: 3; }
.rule-out { min-height: 30px; padding: 0; gap: 4px; border-radius: 3px 3px 12px 12px; font-size: 0.78rem; font-weight: 400; }

/* The theme's colors have to win over each of the tints above, with the pointer on the button or not. */
@media (forced-colors: active) {
  button[aria-pressed="true"] {
    border-color: ButtonText !important;
    background: ButtonText !important;
    color: ButtonFace !important;
    opacity: 1 !important;
  }

  button[aria-pressed="true"], button[aria-pressed="true"] * { forced-color-adjust: none; outline-color: Highlight; }
  .wave.dimmed { border-style: dashed; text-decoration: line-through; }
}
