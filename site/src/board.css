.board {
  position: relative;
  /* A finger on the board can't scroll the page, so all of the board has to fit the window. */
  width: min(100%, (100svh - 1rem) * 31 / 26);
  margin-inline: auto;
  aspect-ratio: 31 / 26;
  container-type: inline-size;
  overflow: hidden;
  border-radius: 18px;
  background: linear-gradient(140deg, #bd8a54, #99663a);
  box-shadow: 0 7px 0 #6f4523, 0 18px 28px -8px rgb(50 25 5 / 0.5);
  user-select: none;
}

canvas {
  position: absolute;
  inset: 0;
  width: 100%;
  height: 100%;
}

#overlay { pointer-events: none; }
#mochi { cursor: crosshair; touch-action: none; outline: none; }
#mochi.can-grab { cursor: grab; }
#mochi.can-grab:active { cursor: grabbing; }
.board:has(:focus-visible) { outline: 3px solid var(--indigo); outline-offset: 2px; }
