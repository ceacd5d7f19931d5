@import "stet/look";

@palette { color: #17706b; gray: warm }

/* Each view's own rules are beside it, in src/views. */
:root {
  --font-heading: "Iowan Old Style", "Palatino Linotype", Palatino, Charter, Georgia, serif;
  --paper: light-dark(#f6f2ea, #171615);
  --sheet: light-dark(#fffefb, #242220);
  --branch: light-dark(#a59d90, #7c766c);
  --avl-node: light-dark(#17706b, #1c807a);
  --red-node: light-dark(#d5352b, #d93a30);
  --black-node: light-dark(#24211f, #080808);
  --black-node-rim: light-dark(#24211f, #a39d93);
  --guide: light-dark(#3672d9, #79a9f7);
  --handed-over: light-dark(#b04fd6, #d48cf2);
  --marker: #f2b01e;
  --trouble: light-dark(#a8440a, #f5b15c);
  --correct: light-dark(#1a6e38, #6fd394);
}

/* How a prediction turned out. */
.right { --mark: var(--correct); }
.wrong { --mark: var(--trouble); }
.watched { --mark: var(--muted-foreground); }

/* See src/views/pointer_guard.stet. */
.guarded { pointer-events: none; user-select: none; }

html, body { background: var(--paper); }

.lab { display: grid; grid-template-columns: minmax(0, 1fr); gap: 0.8rem; max-width: clamp(78rem, 155dvh, 104rem); margin: 0 auto; padding: 1rem 1.5rem 3rem; }
.lab h2 { margin: 0; font: 700 1.35rem/1.3 var(--font-heading); }

.masthead, .toolbar { display: flex; flex-wrap: wrap; align-items: center; justify-content: space-between; gap: 0.5rem 2rem; }
.masthead hgroup { flex: 1 1 auto; }
.masthead h1 { font-size: 1.75rem; line-height: 1.15; }

.panels { display: grid; grid-template-columns: 1fr 1fr; gap: 1rem; }
.chapter { display: grid; grid-template-columns: minmax(0, 1fr); gap: 0.7rem; margin-top: 1.4rem; }

@media (max-width: 760px) {
  .lab { padding-inline: 0.6rem; }
  .masthead { column-gap: 0.5rem; }
  .masthead h1 { font-size: 1.45rem; }
  .panels { grid-template-columns: 1fr; }
}
