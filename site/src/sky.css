.sky {
  position: fixed;
  inset: 0;
  z-index: -1;
  background:
    radial-gradient(60% 38% at 30% 96%, #ffd58a, #ffb06a00),
    linear-gradient(#1b1745, #43286b 34%, #8d3f78 60%, #dd6a68 80%, #f7a262 94%);
}

svg { position: absolute; inset: 0; width: 100%; height: 100%; }
.stars { fill: #fff3dc; opacity: 0.4; }
.far-trees { fill: #5c2c57; }
.near-trees { fill: #24152f; }
