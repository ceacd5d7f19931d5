.legend { display: flex; gap: 0.6rem; margin: 0; color: var(--muted-foreground); font-size: 0.78rem; }
span { display: flex; align-items: center; gap: 0.2rem; }
svg { width: 0.9rem; height: 0.9rem; }
.sample { fill: var(--black-node); stroke: var(--black-node-rim); }
.is-red { fill: var(--red-node); stroke: var(--red-node); }
