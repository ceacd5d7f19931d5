.strip { display: flex; flex-wrap: wrap; align-items: center; gap: 0.2rem 0.6rem; min-height: 2rem; }
.now { font: 700 1.2rem/1.3 var(--font-heading); }

/* Beside the whole key form, the waiting keys take a small second line, so the trees don't move. */
@media (min-width: 78rem) {
  .strip { justify-content: flex-end; row-gap: 0; min-width: 18rem; margin-block: -0.5rem; }
  .waiting { order: 1; flex-basis: 100%; contain: inline-size; padding-inline-end: 0.7rem; font-size: 0.85rem; line-height: 1.2; text-align: end; }
}
