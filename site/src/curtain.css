header {
  display: flex;
  align-items: start;
  gap: 4px;
  height: 5.4rem;
  border-top: 8px solid var(--indigo);
  color: #fbf5e9;
}

.sign {
  flex: 1;
  height: 4.1rem;
  padding: 0.1rem 1.5rem;
  border-radius: 0 0 6px 0;
  background: var(--indigo);
  white-space: nowrap;
}

h1 { margin: 0; font-size: 1.65rem; line-height: 1.2; color: inherit; }
.sign p { margin: 0; font-size: 0.85rem; color: #c3cde4; }

header :global([role="tablist"]) {
  display: flex;
  align-items: start;
  gap: 4px;
  margin: 0;
  padding: 0;
  overflow: visible;
  border: 0;
  box-shadow: none;
}

header :global([role="tab"]) {
  display: flex;
  flex-direction: column;
  justify-content: end;
  gap: 0;
  width: 4.2rem;
  height: 4.1rem;
  margin: 0;
  padding: 0 0 0.45rem;
  border: 0;
  border-radius: 0 0 6px 6px;
  background: var(--indigo);
  box-shadow: none;
  color: inherit;
  transition: height 0.2s, background-color 0.2s;
}

header :global([role="tab"]:hover) { height: 4.4rem; }
header :global([role="tab"][aria-selected="true"]) { height: 4.75rem; background: var(--vermilion); }
.numeral { font: 600 1.5rem/1.1 var(--font-heading); }
.stars { font-size: 0.8rem; line-height: 1.2; color: rgb(255 255 255 / 0.55); }
.stars b { color: #ffd977; font-weight: 400; }

@media (max-width: 66rem) {
  header { flex-direction: column; align-items: stretch; gap: 0; height: 7.6rem; }
  .sign { flex: none; height: 3.3rem; padding: 0 0.9rem; border-radius: 0; }
  h1 { font-size: 1.35rem; }
  .sign p { font-size: 0.75rem; }
  header :global([role="tablist"]) { gap: 2px; }
  header :global([role="tab"]), header :global([role="tab"]:hover) { flex: 1; width: 0; height: 3.1rem; }
  header :global([role="tab"][aria-selected="true"]) { height: 3.5rem; }
  .numeral { font-size: 1.15rem; }
}
