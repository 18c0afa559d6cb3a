.length { font: 600 2.7rem/1.15 var(--font-heading); color: var(--indigo); }
.length small { font-size: 1.1rem; font-weight: 400; }
.note { font-size: 0.85rem; line-height: 1.4; color: var(--muted-foreground); }
.note b { color: var(--leaf); }
.replay { display: flex; align-items: center; gap: 0.3rem; margin: 0.3rem 0 0 -0.4rem; }
.replay input { flex: 1; min-width: 0; }
.primary { width: 100%; margin-top: 0.5rem; }
