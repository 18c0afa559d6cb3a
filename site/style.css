@import "stet/look";

@palette { color: #24365e; gray: warm }

:root {
  --font-heading: "Iowan Old Style", "Palatino Linotype", Palatino, "Liberation Serif", serif;
  --indigo: #24365e;
  --vermilion: #bf3f2a;
  --leaf: #35702f;
  --rule: #d9ccb4;
}

.shop { min-height: 100dvh; background: #f1e8d6; font-variant-numeric: tabular-nums; }
h2 { font-family: var(--font-heading); }

/* The board is as large as it can be while it and its tools fit the window's height. */
.counter {
  --board-width: max(30rem, (100dvh - 14.5rem) * 31 / 26);
  display: grid;
  grid-template: "ticket bench score" / 17.5rem minmax(0, var(--board-width)) 16rem;
  justify-content: center;
  align-items: start;
  gap: 1.25rem;
  margin: 0;
  padding: 0.5rem 1.25rem 1rem;
}

.bench { grid-area: bench; display: grid; grid-template-columns: minmax(0, 1fr); gap: 0.5rem; }

.score { grid-area: score; display: grid; gap: 0.9rem; }

.extras { display: flex; justify-content: center; }

.paper {
  padding: 1rem 1.1rem;
  border-radius: 4px;
  background: #fffcf5;
  box-shadow: 0 1px 2px rgb(70 45 10 / 0.15), 0 10px 22px -12px rgb(70 45 10 / 0.4);
}

.paper p { margin: 0; }

.eyebrow {
  margin: 0;
  font: 600 0.72rem/1.5 var(--font-sans);
  letter-spacing: 0.1em;
  text-transform: uppercase;
  color: var(--muted-foreground);
}

@media (max-width: 72rem) {
  .counter {
    --board-width: max(30rem, (100dvh - 16.5rem) * 31 / 26);
    grid-template: "bench ticket" auto "bench score" 1fr / minmax(0, var(--board-width)) 17.5rem;
  }
}

@media (max-width: 50rem) {
  .counter { grid-template: "bench" "length" "ticket" / minmax(0, 1fr); gap: 0.9rem; padding: 0 0.5rem 1rem; }

  /* On a phone the length comes right under the board, and the records come after the ticket. */
  .score { display: contents; }
  .score > :first-child { grid-area: length; }
}
