/* The top stays put and the verdict keeps its room, so nothing moves as the draft changes. */
.start-form { width: min(40rem, 100% - 1rem); max-width: none; max-height: calc(100dvh - 1rem); margin-block-start: clamp(0.5rem, 50dvh - 20rem, 8rem); padding: 1rem; background: var(--sheet); }

form { display: flex; flex-direction: column; gap: 0.4rem; max-width: none; margin: 0; }
header, .kinds { display: flex; flex-wrap: wrap; align-items: center; justify-content: space-between; gap: 0.4rem 1rem; }
h2 { margin: 0; font: 700 1.35rem/1.3 var(--font-heading); }
small { margin: 0; }
footer { border: 0; padding-top: 0.4rem; }

p { min-height: 2lh; margin: 0; font-weight: 600; overflow-wrap: anywhere; }
.refused { color: var(--trouble); }
