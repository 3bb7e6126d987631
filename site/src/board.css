.board { display: block; width: 100%; height: 100%; overflow: visible; user-select: none; }
.hollow { fill: #1d1430; fill-opacity: 0.88; transition: fill 0.3s; }
.hollow[data-wave] { fill: color-mix(in oklab, var(--wave) 16%, #1d1430); }
