.tag {
  position: absolute;
  translate: -50% -50%;
  display: grid;
  justify-items: center;
  gap: 0.1em;
  font-size: clamp(0.6rem, 2cqw, 0.95rem);
  line-height: 1.2;
  color: #3d2a1a;
  white-space: nowrap;
  pointer-events: none;
}

span { font: italic 600 1.25em/1.1 var(--font-heading); }
b { padding: 0.2em 0.6em; border-radius: 1em; background: rgb(120 85 40 / 0.1); font-weight: 600; }
.right { background: var(--leaf); color: white; }
.wrong { background: rgb(255 255 255 / 0.8); color: #a3301d; }

@container (max-width: 30rem) {
  b { padding: 0.1em 0.3em; letter-spacing: -0.02em; }
}

.chosen { outline: 2px solid var(--vermilion); outline-offset: 4px; border-radius: 4px; }

.carried {
  z-index: 1;
  padding: 0.5em;
  rotate: -4deg;
  border-radius: 4px;
  background: #fffcf5;
  box-shadow: 0 6px 14px rgb(50 25 5 / 0.35);
}
