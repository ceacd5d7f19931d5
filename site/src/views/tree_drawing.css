.tree { display: block; width: 100%; user-select: none; }
text { text-anchor: middle; dominant-baseline: central; font-variant-numeric: tabular-nums; }
.bare { fill: var(--muted-foreground); font-size: 15px; }

.ruler line { stroke: var(--border); }
.ruler .plumb { stroke: var(--branch); stroke-dasharray: 1 5; stroke-linecap: round; }
.ruler text { fill: var(--muted-foreground); font-size: 11.5px; }

.edge { stroke: var(--branch); stroke-width: 2.2; stroke-linecap: round; }
.in-shape { stroke: var(--guide); stroke-width: 4.5; }
.clash { stroke: var(--red-node); stroke-width: 6; }

.bundle { fill: none; stroke: var(--guide); stroke-linecap: round; opacity: 0.2; }
.handed-over { stroke: var(--handed-over); opacity: 0.4; }

.fault { fill: none; stroke: var(--marker); stroke-width: 4; }
.shortage line { stroke: var(--marker); stroke-width: 3.5; }
.shortage rect { fill: var(--marker); }
.shortage text { fill: #241a00; font-weight: 700; }

.probe, .riser { fill: none; stroke: var(--guide); stroke-width: 3.5; }

.reach { fill: transparent; }
.node { cursor: pointer; outline: none; }
.inviting .node:hover .reach { stroke: var(--foreground); stroke-width: 2; }

.avl .body { fill: var(--avl-node); }
.red_black .body { fill: var(--black-node); stroke: var(--black-node-rim); stroke-width: 1.5; }
.red { fill: var(--red-node); stroke: var(--red-node); stroke-width: 2; }
.key { fill: white; font-size: 17px; font-weight: 650; }
.key.long { font-size: 15px; letter-spacing: -0.03em; }

.height circle { fill: var(--sheet); stroke: var(--avl-node); stroke-width: 1.5; }
.height text { fill: var(--foreground); font-size: 12.5px; font-weight: 600; }
.unbalanced circle { fill: var(--marker); stroke: var(--marker); }
.unbalanced text { fill: #241a00; }
