.help { width: min(100vw - 24px, 600px); max-width: none; }
h2 { font: 600 1.3rem var(--font-heading); }
b { color: var(--brass); }
.keys { display: block; columns: 2 14rem; column-gap: 32px; }
h2 { outline: none; }
