.strip { display: flex; flex-wrap: wrap; align-items: center; gap: 0.2rem 0.6rem; min-height: 2rem; }
.now { padding: 0.15rem 0.75rem; border-radius: 1rem; color: var(--background); background: var(--foreground); }
