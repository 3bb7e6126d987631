p, ul { line-height: 1.5; }
b { color: #ffeccb; }
figure { display: grid; grid-template-columns: 3fr 2fr; align-items: center; gap: 16px; margin: 16px 0; }
figcaption { color: var(--foreground); font-size: 0.92rem; }
svg { border-radius: 14px; background: linear-gradient(#43286b, #8d3f78 60%, #dd6a68); }
.hollow { fill: var(--ink); }
details p { margin-bottom: 8px; }
