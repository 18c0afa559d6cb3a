.challenge { width: min(28rem, 100vw - 1.5rem); }
h2 { font-size: 1.5rem; }
input { width: 100%; margin-top: 0.9rem; }
footer { align-items: center; }
footer span { margin-right: auto; }
.send { width: 100%; margin-top: 0.6rem; }
