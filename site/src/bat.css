.bat {
  --skin: var(--own-wings);
  rotate: var(--slant, 0deg);
  transition: rotate 0.35s cubic-bezier(0.3, 1.4, 0.6, 1);
}

.given-wings { --skin: var(--given-wings); }

.legs { fill: none; stroke: #6b4a52; stroke-width: 2.2; stroke-linecap: round; }
.cloak { fill: #6a4c68; transition: scale 0.25s; }
.fold { fill: none; stroke: #46304a; stroke-width: 1.6; stroke-linecap: round; }
.belly { fill: #6a4c68; }

/* The body dims once the wings are out, so that the eye follows their line and not its own. */
.spread .cloak, .spread .belly { fill: #4d3753; }
.spread .legs { stroke: #4d3753; }
.spread .cloak { scale: 0.6 0.85; }
.spread .fold { display: none; }

.wing { scale: 0.2 0.6; opacity: 0; transition: scale 0.3s, opacity 0.15s; }
.spread .wing { scale: 1; opacity: 1; }
.skin { fill: var(--skin); }
.fingers { fill: none; stroke: rgb(30 15 40 / 0.35); stroke-width: 1.2; }

.fur { fill: #b8703f; }
.muzzle { fill: #e3ac78; }
.nose, .eyes { fill: #21121c; }
.lids { fill: none; stroke: #21121c; stroke-width: 1.3; stroke-linecap: round; }
.eyes path { stroke: white; stroke-width: 1.6; stroke-linecap: round; }
.eyes, .awake .lids { display: none; }
.awake .eyes { display: inline; }

/* A given number is a solid disc, and the player's own is a ring. */
.wave-badge circle { fill: var(--ink); stroke: var(--wave); stroke-width: 1.5; }
.wave-badge text { fill: var(--wave); font: 700 25px var(--font-sans); text-anchor: middle; }
.wave-badge.given circle { fill: var(--wave); stroke: var(--ink); }
.wave-badge.given text { fill: var(--ink); }

/* To take off, a bat stretches into the two cells that have been cleared for it, turns head up and flaps. */
@media (prefers-reduced-motion: no-preference) {
  .flying { animation: right-itself 0.6s ease-in-out 0.55s forwards; }
  .flying .wing { animation: stretch 0.55s ease-out, flap 0.2s ease-in-out 0.55s 18 alternate; }
  .flying .legs { opacity: 0; transition: opacity 0.2s 0.5s; }
}

@keyframes right-itself { to { rotate: 180deg; } }
@keyframes stretch { to { scale: 2.1 1.5; } }
@keyframes flap { from { scale: 2.1 1.5; } 50% { scale: 1.9 1.3; rotate: 22deg; } to { scale: 1.3 1.2; rotate: 48deg; } }
