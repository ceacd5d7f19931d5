.score { color: inherit; font-weight: 600; font-variant-numeric: tabular-nums; text-decoration-color: var(--branch); }

header, footer { display: flex; flex-wrap: wrap; align-items: center; justify-content: space-between; gap: 0.4rem; }
h3 { margin: 0.3rem 0 0; color: var(--muted-foreground); font-size: 0.78rem; letter-spacing: 0.06em; text-transform: uppercase; }

ul { display: grid; grid-template-columns: repeat(auto-fit, minmax(10rem, 1fr)); gap: 0.7rem; margin: 0; padding: 0; }
li { display: flex; flex-direction: column; gap: 0.25rem; margin: 0; padding: 0.8rem 0.9rem; background: var(--sheet); border: 1px solid var(--border); border-radius: 12px; --glyph-width: 12.5rem; }
h4 { margin: 0.2rem 0 0; font: 700 1.05rem/1.3 var(--font-heading); }
li p { flex: 1; margin: 0 0 0.3rem; font-size: 0.85rem; }

.tally { color: var(--muted-foreground); font-size: 0.85rem; }
.solved { border-color: var(--correct); background: color-mix(in srgb, var(--correct) 6%, var(--sheet)); }
.solved .tally { color: var(--correct); font-weight: 600; }
