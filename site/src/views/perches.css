/* --unit is one of the canvas's units, and --reach is the length of a hanging bat. */
.perch {
  --unit: calc(100cqw / 960);
  --reach: calc(150 * var(--unit));
  position: absolute;
  display: grid;
  justify-items: center;
  gap: 0.45em;
  width: calc(106 * var(--unit));
  font-size: max(11px, 15 * var(--unit));
  translate: -50%;
}

.perch.narrow { --unit: calc(100cqw / 520); --reach: calc(118 * var(--unit)); }

.tag {
  display: grid;
  justify-content: stretch;
  justify-items: center;
  gap: 0.1em;
  width: 100%;
  padding: var(--reach) 0 0.25em;
  border-radius: 1em;
  font-size: 1em;
  line-height: 1.25;
  text-shadow: 0 1px 2px #0d0a18, 0 0 6px #0d0a18;
}

button.tag { cursor: pointer; }
button.tag:is(:hover, [aria-pressed="true"]) { background: #ffffff14; }
.gone { opacity: 0.55; }
.food { display: flex; align-items: center; min-height: 1em; }

/* This lies across the lender's wings, so that it takes no room from its name or its speech. */
.owed {
  position: absolute;
  top: calc(0.14 * var(--reach));
  display: flex;
  align-items: center;
  gap: 0.35em;
  padding: 0.1em 0.55em;
  border-radius: 1em;
  background: var(--gold);
  color: #241629;
  font-size: 0.88em;
  font-weight: 600;
  line-height: 1.3;
  pointer-events: none;
}

.speech {
  position: relative;
  padding: 0.25em 0.55em;
  border-radius: 0.7em;
  background: #fff4e0;
  color: #2b1830;
  font-size: 0.92em;
  font-weight: 600;
  line-height: 1.3;
  white-space: nowrap;
}

.speech::before {
  content: "";
  position: absolute;
  inset: -0.25em auto auto calc(50% - 0.25em);
  padding: 0.25em;
  background: inherit;
  rotate: 45deg;
}

.give {
  min-height: 0;
  height: auto;
  padding: 0.3em 0.8em;
  border: 1px solid #ffffff38;
  border-radius: 1em;
  background: #0d0a1880;
  font-size: 0.88em;
}

.give:hover { border-color: var(--gold); }

@media (prefers-reduced-motion: no-preference) {
  .speech { animation: pop 0.25s ease-out; }
}

@keyframes pop { from { scale: 0.4; opacity: 0; } }

/* The cave is dark in any theme, so only the words over it take the theme's colors. */
@media (forced-colors: active) {
  button.tag { forced-color-adjust: none; border-color: transparent; }
  button.tag[aria-pressed="true"] { border-color: white; }
  button.tag :global(b) { forced-color-adjust: auto; }
  button.tag :global(.hearts) { padding: 0.1em; border-radius: 0.3em; background: #0d0a18; color: white; }
  .give { background: ButtonFace; }
}
