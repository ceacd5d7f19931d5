.repairs { display: flex; flex-wrap: wrap; align-items: center; gap: 0.3rem; }
.right, .wrong { color: var(--mark); }
