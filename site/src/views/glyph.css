.glyph { display: block; flex: none; width: var(--glyph-width, 11rem); max-width: 100%; height: auto; overflow: visible; }
line, .arrow { fill: none; stroke: var(--branch); stroke-width: 1.8; stroke-linecap: round; }
.bead { fill: var(--black-node); stroke: var(--black-node-rim); }
.is-red { fill: var(--red-node); stroke: var(--red-node); }
.avl .bead { fill: var(--avl-node); stroke: var(--avl-node); }
text { fill: white; font-size: 10px; font-weight: 600; text-anchor: middle; dominant-baseline: central; }
.short { fill: var(--trouble); font-weight: 700; }
