/* It keeps a drawing's proportions even when it's empty, so the buttons below stay where they are. */
.preview { display: grid; align-items: center; aspect-ratio: 600 / 340; border: 1px solid var(--border); border-radius: 10px; }
.preview :global(.avl .node) { cursor: default; }
p { margin: 1rem; text-align: center; }

.key-to-colors { display: flex; flex-wrap: wrap; align-items: center; justify-content: space-between; gap: 0 0.6rem; }

@media (max-width: 519px) {
  .preview { aspect-ratio: 420 / 340; }
}
