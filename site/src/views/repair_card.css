.verdict { padding: 0.1rem 0.65rem; border-radius: 1rem; font-weight: 600; color: var(--mark); background: color-mix(in srgb, var(--mark) 12%, transparent); }
.flashback { flex: 1; color: var(--guide); font-weight: 600; white-space: nowrap; }
.handed-over { padding: 0 0.4rem; border-radius: 1rem; white-space: nowrap; background: color-mix(in srgb, var(--handed-over) 35%, transparent); }

.transport { display: flex; flex: 1 1 20rem; flex-wrap: wrap; align-items: center; gap: 0.5rem; min-width: 0; }
.transport input { flex: 1; width: 0; min-width: 3rem; }
.primary { margin-inline-start: auto; }

.story { display: flex; flex-wrap: wrap; align-items: start; justify-content: center; gap: 0.3rem 0.8rem; --glyph-width: 9.5rem; }
.explanation { flex: 1 1 16rem; }
