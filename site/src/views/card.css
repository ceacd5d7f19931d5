.caption {
  display: flex;
  flex-direction: column;
  gap: 0.4rem;
  min-height: 11.5rem;
  padding: 0.8rem 1.1rem 0.9rem;
  border-top: 1px solid var(--border);
  outline: none;
  transition: background-color 0.3s;
}

.asking { background-color: light-dark(#fdf4de, #322b1e); }

.caption :global(h3) { margin: 0; font: 700 1.25rem/1.3 var(--font-heading); }
.caption :global(p) { margin: 0; }
.caption :global(.headline) { display: flex; flex-wrap: wrap; align-items: center; justify-content: space-between; gap: 0.2rem 1rem; }
.caption :global(.controls) { display: flex; flex-wrap: wrap; align-items: center; gap: 0.4rem; margin-top: auto; }

.trouble { font-weight: 600; }
.balanced { display: flex; align-items: center; gap: 0.4rem; color: var(--correct); }

.choice { min-width: 2.6rem; min-height: 2.6rem; padding-inline: 0.7rem; border: 1.5px solid var(--branch); border-radius: 2rem; background: var(--sheet); font-weight: 600; }
.choice:hover { border-color: var(--foreground); }
