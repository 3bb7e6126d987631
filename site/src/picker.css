.shelves { display: grid; grid-template-columns: 1fr 1fr; gap: 18px 8px; }
section { margin: 0; padding: 0; border: 0; }
.long { grid-column: 1 / -1; }
h3 { margin: 0; font-size: 1.05rem; }
h3 small, p { color: var(--muted-foreground); font-size: 0.82rem; font-weight: 400; }
h3 small { margin-left: 4px; }
p { margin: 0 0 8px; }

.tiles { display: flex; flex-wrap: wrap; gap: 5px; }

a {
  position: relative;
  isolation: isolate;
  display: grid;
  place-items: center;
  width: 40px;
  height: 46px;
  color: var(--foreground);
  font-weight: 600;
  text-decoration: none;
}

/* The hexagon is behind the link and not the link itself, which would clip its focus ring. */
a::before {
  content: "";
  position: absolute;
  inset: 0;
  z-index: -1;
  background: var(--tile-hover);
  clip-path: polygon(50% 0, 100% 25%, 100% 75%, 50% 100%, 0 75%, 0 25%);
}

a:hover::before { scale: 1.08; }
a[data-status="begun"]::before { background: linear-gradient(var(--tile-hover) 74%, #f5b556 0); }
a[data-status="solved"]::before { background: #f5b556; }
a[data-status="solved"] { color: var(--ink); }
a[aria-current] { text-decoration: underline 2px; text-underline-offset: 3px; }

/* A date needs a longer hexagon, and a thinner band to say that it's begun. */
.dates { display: grid; grid-template-columns: repeat(auto-fill, minmax(8.5em, 1fr)); gap: 5px; font-size: 0.92rem; }
.dates a { width: auto; white-space: nowrap; }
.dates a::before {
  background: linear-gradient(var(--tile-hover) 88%, #f5b556 0);
  clip-path: polygon(12px 0, calc(100% - 12px) 0, 100% 50%, calc(100% - 12px) 100%, 12px 100%, 0 50%);
}

/* Forced colors leave out the hexagons. A box is empty, has a band or is full in just the same way. */
@media (forced-colors: active) {
  a::before { display: none; }
  a { forced-color-adjust: none; border: 1px solid LinkText; border-radius: 8px; outline-color: Highlight; background: Canvas; color: LinkText; }
  a[data-status="begun"] { box-shadow: inset 0 -9px LinkText; }
  a[data-status="solved"] { background: LinkText; color: Canvas; }
}
