.branches { pointer-events: none; }
.bark, .bark-light { fill: none; stroke-linecap: round; }
.bark { stroke: #3b2220; stroke-width: 7.5; }
.bark-light { stroke: #8a5a3f; stroke-width: 2.2; translate: -0.7px -1.1px; }
.vines { fill: none; stroke: #3b2635; stroke-width: 4.5; }
.leaf { fill: #3f7d5c; }
.leaf.shaded { fill: #275546; }
.fig { fill: #e8794f; stroke: #6e2c2c; stroke-width: 1.2; }
