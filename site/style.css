@import "stet/look";

@palette { color: #8f6fd8 }

:root {
  --font-heading: "Iowan Old Style", "Palatino Linotype", Palatino, Georgia, "Liberation Serif", serif;
  --radius: 10px;
  --gold: #f4c469;
  --blood: #ff7d8c;
  --mint: #8fe0c0;
  --rock: #1b1530;
  --ledge: #282043;
  --edge: #3d3360;
}

html, body, main.dark { background: #0d0a18; }

/* The stage is as large as it can be while the whole of it stays in the window. */
main {
  max-width: max(62rem, calc((100dvh - 5rem) * 960 / 700 + 26rem));
  margin-inline: auto;
  padding: 0.75rem 1rem 1rem;
}

.masthead {
  display: flex;
  flex-wrap: wrap;
  align-items: center;
  justify-content: space-between;
  gap: 0.4rem 1rem;
  margin-bottom: 0.75rem;
}

.masthead h1 { margin: 0; color: var(--gold); font-size: clamp(1.25rem, 2.3vw, 1.8rem); }

.masthead .tools { display: flex; }

/* This stays in the window, since a reload may bring the page back scrolled down. */
.unreadable {
  position: sticky;
  top: 0;
  z-index: 1;
  margin: 0 0 0.5rem;
  padding: 0.35rem 0.75rem;
  border: 1px solid var(--blood);
  border-radius: 10px;
  background: #4a1a30;
  line-height: 1.3;
}

.board {
  display: grid;
  grid-template-columns: minmax(0, 1fr) 23rem;
  align-items: start;
  gap: 1rem;
}

.column { display: grid; gap: 0.75rem; min-width: 0; }

.sheet { display: grid; gap: 0.65rem; padding: 1rem; border-radius: 18px; background: var(--rock); }
.sheet :is(h2, h3, p) { margin: 0; }
.sheet h2 { font-family: var(--font-heading); font-size: 1.6rem; }
.sheet p { color: #cbc3e0; line-height: 1.4; }

.caption {
  margin: 0;
  color: #b0a6cc;
  font: 500 0.7rem/1.6 var(--font-sans);
  letter-spacing: 0.07em;
  text-transform: uppercase;
}

button.feed { flex: none; border: 0; border-radius: 1em; background: #c72a45; color: white; }
button.feed:hover { background: #dd3553; }

@media (width < 960px) {
  main { padding: 0.5rem; }
  .board { grid-template-columns: minmax(0, 1fr); gap: 0.5rem; }
}

/* On a phone that's held sideways, the page fills the window, and only the column scrolls. */
main.sideways {
  display: grid;
  grid-template: auto minmax(0, 1fr) / min((100dvh - 1rem) * 520 / 580, 48%) minmax(0, 1fr);
  gap: 0.25rem 0.5rem;
  height: 100dvh;
  padding: 0.5rem;
}

main.sideways:has(.unreadable) { grid-template-rows: auto auto minmax(0, 1fr); }
.sideways .unreadable { margin: 0; font-size: 0.85rem; }

.sideways .board { display: contents; }
.sideways .masthead { flex-wrap: nowrap; gap: 0.25rem; margin: 0; }
.sideways .masthead h1 { position: absolute; clip-path: inset(50%); }

.sideways .column {
  position: relative;
  align-content: start;
  gap: 0.4rem;
  overflow-y: auto;
  border-radius: 18px;
  scroll-padding-top: 2.75rem;
}

.sideways .sheet { gap: 0.4rem; padding: 0.5rem 0.75rem; }
.sideways .sheet h2 { font-size: 1.25rem; }
