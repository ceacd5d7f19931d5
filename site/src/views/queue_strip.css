.strip { display: flex; flex-wrap: wrap; align-items: center; gap: 0.2rem 0.6rem; min-height: 2rem; }
.now { font: 700 1.2rem/1.3 var(--font-heading); }
