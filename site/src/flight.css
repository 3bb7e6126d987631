/* A bat stretches in place for 0.6s. Its drift and its climb then ease differently, which curves its path. */
.flown .drift { animation: drift 3.4s cubic-bezier(0.5, 0, 0.6, 1) 0.6s forwards; }
.flown .climb { animation: climb var(--flight-time) cubic-bezier(0.3, 0.1, 0.6, 1) 0.6s forwards; }
.flown .number { opacity: 0; transition: opacity 0.2s; }
.left-behind { animation: appear 0.6s 1s backwards; }

@keyframes drift { to { translate: var(--drift) 0; } }

@keyframes climb {
  15% { scale: 1.15; }
  75% { opacity: 1; }
  to { translate: 0 -720px; scale: 0.2; opacity: 0; }
}

@keyframes appear { from { opacity: 0; } }

@media (prefers-reduced-motion: reduce) {
  .flown :is(.drift, .climb) { animation: none; }
  .flown .climb { opacity: 0; transition: opacity 0.6s; }
}
