.stamp {
  position: absolute;
  top: 2cqw;
  right: 2cqw;
  display: grid;
  place-content: center;
  width: 5.6em;
  height: 5.6em;
  padding: 0 0.9em 0.3em;
  rotate: 9deg;
  border-radius: 50%;
  outline: 0.09em solid;
  outline-offset: -0.35em;
  background: var(--vermilion);
  box-shadow: 0 3px 8px rgb(50 15 5 / 0.4);
  color: #fff6e6;
  font: max(0.62rem, 2.5cqw) / 1.05 var(--font-heading);
  text-align: center;
  pointer-events: none;
}

span { color: #ffd977; }

@media (prefers-reduced-motion: no-preference) {
  .stamp { animation: press 0.3s cubic-bezier(0.5, 0, 0.7, 1.3); }
}

@keyframes press {
  from { scale: 2.4; opacity: 0; }
}
