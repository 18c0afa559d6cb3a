.ticket { grid-area: ticket; border-top: 4px solid var(--vermilion); }
h2 { margin: 0.1rem 0 0.3rem; font-size: 1.5rem; overflow-wrap: anywhere; }
.story { font: italic 0.98rem/1.35 var(--font-heading); color: var(--muted-foreground); }
.margin { font-size: 0.82rem; color: var(--muted-foreground); }
.own { display: flex; flex-wrap: wrap; margin: 0.6rem -1rem -0.3rem -0.5rem; }

ul {
  display: grid;
  gap: 0.7rem;
  margin: 0.8rem 0;
  padding: 0.85rem 0;
  border-block: 1px dashed var(--rule);
  list-style: none;
}

li { display: grid; grid-template-columns: auto 1fr auto; align-items: center; gap: 0.2rem 0.6rem; }

.swatch {
  grid-row: span 2;
  width: 1.8rem;
  height: 1.55rem;
  border-radius: 52% 48% 42% 44% / 62% 60% 40% 38%;
  box-shadow: inset -2px -3px 4px rgb(105 60 35 / 0.22), inset 2px 2px 3px rgb(255 255 255 / 0.6);
}

.weight { color: var(--muted-foreground); }
.right .weight { color: var(--leaf); font-weight: 600; }

.gauge {
  grid-column: span 2;
  position: relative;
  height: 5px;
  border-radius: 3px;
  background: linear-gradient(to right, #ece3d0 40%, #a4c795 40% 60%, #ece3d0 60%);
}

.gauge i {
  position: absolute;
  top: -3px;
  width: 3px;
  height: 11px;
  translate: -50%;
  border-radius: 2px;
  background: var(--vermilion);
}

.right .gauge i { background: var(--leaf); }
