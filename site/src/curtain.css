/* The flaps hang under the sign, in as many rows as they need. */
header { padding-bottom: 0.7rem; border-top: 8px solid var(--indigo); color: #fbf5e9; }

.sign {
  display: grid;
  grid-template: "name button" auto "motto motto" 1fr / 1fr auto;
  height: 3.3rem;
  padding: 0 0.6rem 0 0.9rem;
  background: var(--indigo);
  white-space: nowrap;
}

h1 { align-self: center; margin: 0; font-size: min(1.35rem, 5.3vw); line-height: 1.2; color: inherit; }
.sign p { grid-area: motto; margin: 0; font-size: 0.75rem; color: #c3cde4; }

.sign button {
  grid-area: button;
  align-self: center;
  min-height: 2rem;
  padding: 0 0.55rem;
  background: #fbf5e9;
  color: var(--indigo);
  outline-color: #ffd977;
}

header :global([role="tablist"]) {
  display: grid;
  grid-template-columns: repeat(auto-fit, minmax(min(2.75rem, 11.5%), 1fr));
  grid-auto-rows: 3.1rem;
  align-items: start;
  gap: 2px;
  margin: 0;
  padding: 0;
  overflow: visible;
  border: 0;
  box-shadow: none;
}

header :global([role="tab"]) {
  display: flex;
  flex-direction: column;
  justify-content: end;
  gap: 0;
  height: 3.1rem;
  margin: 0;
  padding: 0 0 0.45rem;
  border: 0;
  border-radius: 0 0 6px 6px;
  background: var(--indigo);
  box-shadow: none;
  color: inherit;
  transition: height 0.2s, background-color 0.2s;
}

header :global([role="tab"][aria-selected="true"]) { height: 3.5rem; background: var(--vermilion); }
.numeral { width: 100%; font: 600 1.15rem/1.1 var(--font-heading); }
.stars { font-size: 0.8rem; line-height: 1.2; color: rgb(255 255 255 / 0.55); }
.stars b { color: #ffd977; font-weight: 400; }

/* On a wide screen, a short curtain fits beside the sign. */
@media (width > 66rem) {
  .short { display: flex; align-items: start; gap: 4px; height: 5.4rem; padding: 0; }

  .short .sign {
    flex: 1 0 auto;
    grid-template-areas: "name button" "motto button";
    column-gap: 1rem;
    height: 4.1rem;
    padding: 0.1rem 0.9rem 0.5rem 1.5rem;
    border-radius: 0 0 6px 0;
  }

  .short h1 { font-size: 1.65rem; }
  .short .sign p { font-size: 0.85rem; }
  .short :global([role="tablist"]) { display: flex; gap: 4px; min-width: 0; }
  .short :global([role="tab"]) { flex: 0 1 auto; width: 4.2rem; height: 4.1rem; }
  .short :global([role="tab"]:hover) { height: 4.4rem; }
  .short :global([role="tab"][aria-selected="true"]) { height: 4.75rem; }
  .short .numeral { font-size: 1.5rem; }
}
