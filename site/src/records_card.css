.goals, .friend {
  margin: 0.2rem 0 0.8rem;
  padding: 0 0 0.7rem;
  border-bottom: 1px dashed var(--rule);
  font-size: 0.85rem;
  list-style: none;
}

li { display: flex; align-items: baseline; gap: 0.4rem; }
li b { margin-left: auto; }
.star { font-size: 1.1rem; color: var(--muted-foreground); }
.met .star { color: #cf8f0e; }
.rival { display: flex; justify-content: space-between; }
.note { font-size: 0.85rem; line-height: 1.4; color: var(--muted-foreground); }

.aside { margin-top: 0.8rem; padding-top: 0.7rem; border-top: 1px dashed var(--rule); }
.set-aside svg { opacity: 0.6; }

.layouts, .set-aside {
  display: grid;
  grid-template-columns: repeat(auto-fill, minmax(5.4rem, 1fr));
  gap: 0.2rem;
  margin-top: 0.3rem;
}

button { display: grid; justify-items: center; padding: 0.2rem; border-radius: 6px; font-size: 0.8rem; }
button:hover { background: #f1e8d6; }
.layouts button:first-child { font-weight: 700; }
svg { width: 4.7rem; height: auto; }
polygon { stroke: #74492a; stroke-width: 0.25; stroke-linejoin: round; }
