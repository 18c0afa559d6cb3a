.field { display: grid; grid-template-columns: 4.2rem minmax(0, 1fr); align-items: center; }
.field small { grid-column: 2; }
