.verdict { padding: 0.1rem 0.65rem; border-radius: 1rem; font-weight: 600; color: var(--mark); background: color-mix(in srgb, var(--mark) 12%, transparent); }
.onward { margin-inline-start: auto; }
