.panel {
  display: grid;
  grid-row: span 3;
  grid-template-rows: subgrid;
  grid-template-columns: minmax(0, 1fr);
  gap: 0;
  min-width: 0;
  overflow: hidden;
  scroll-margin-top: 0.5rem;
  background: var(--sheet);
  border: 1px solid var(--border);
  border-radius: 14px;
}

header { display: grid; grid-template-columns: 1fr auto; align-items: baseline; align-content: start; padding: 0.8rem 1.1rem 0; }
.figures, .rule { margin: 0; color: var(--muted-foreground); font-size: 0.85rem; }
.figures { font-variant-numeric: tabular-nums; }
.subtitle { grid-column: 1 / -1; display: flex; flex-wrap: wrap; align-items: center; justify-content: space-between; gap: 0 0.6rem; }
