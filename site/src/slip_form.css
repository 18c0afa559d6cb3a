.slip { width: min(29rem, 100vw - 1.5rem); }
h2 { font-size: 1.6rem; }
fieldset { display: grid; gap: 0.5rem; min-width: 0; margin: 0; padding: 0; border: 0; }
.field { display: grid; grid-template-columns: 4.2rem minmax(0, 1fr); align-items: center; }
.field small { grid-column: 2; }
