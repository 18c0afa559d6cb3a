.editing { width: min(29rem, 100vw - 1.5rem); }
h2 { font-size: 1.6rem; }
fieldset { display: grid; gap: 0.5rem; min-width: 0; margin: 0; padding: 0; border: 0; }
