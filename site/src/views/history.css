.ledger { display: grid; grid-template-columns: minmax(0, 1fr); gap: 0.6rem; padding: 0.5rem 1.1rem 0.7rem; background: var(--sheet); border: 1px solid var(--border); border-radius: 14px; }
.ledger :global(tr) { --row-background: var(--sheet); }
.repairs { display: flex; flex-wrap: wrap; align-items: center; gap: 0.3rem; }
.right, .wrong { color: var(--mark); }
