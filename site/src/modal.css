.modal { width: min(600px, 100vw - 16px); max-width: none; border: 1px solid var(--line); background: #21163a; }
.top { display: flex; align-items: center; justify-content: space-between; }
h2 { margin: 0; color: #ffeccb; font: italic 500 1.5rem var(--font-heading); }
