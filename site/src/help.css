.help { width: min(36rem, 100vw - 1.5rem); }
h2 { font-size: 1.6rem; outline: none; }
ol { display: grid; gap: 0.6rem; padding-left: 1.3rem; }
li::marker, b { font: 600 1.1rem var(--font-heading); color: var(--vermilion); }
