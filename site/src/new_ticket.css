.order-entry { display: grid; grid-template-columns: minmax(0, 1fr) auto; align-items: start; gap: 0.3rem; }
.add { justify-self: start; margin-left: 4.2rem; }

.slabs { display: grid; grid-template-columns: repeat(4, 1fr); gap: 0.3rem; margin-top: 0.3rem; }

.slabs label {
  display: flex;
  flex-wrap: wrap;
  align-items: center;
  justify-content: center;
  gap: 0.2rem 0.3rem;
  padding: 0.25rem;
  border-radius: 8px;
  font-size: 0.8rem;
  cursor: pointer;
}

.slabs label:has(:checked) { outline: 2px solid var(--vermilion); }
.slabs input { margin: 0; }
.slabs svg { width: 100%; height: auto; border-radius: 5px; background: #ab7847; fill: #faf4e8; }
