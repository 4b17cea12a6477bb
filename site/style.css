@import "stet/look";

@palette { color: #8f6fd8 }

:root {
  --font-heading: "Iowan Old Style", "Palatino Linotype", Palatino, Georgia, "Liberation Serif", serif;
  --radius: 10px;
  --gold: #f4c469;
  --blood: #ff7d8c;
  --mint: #8fe0c0;
  --rock: #1b1530;
  --ledge: #282043;
  --edge: #3d3360;
}

body { background: #0d0a18; }

/* The stage is as large as it can be while the whole of it stays in the window. */
main {
  max-width: max(62rem, calc((100dvh - 6.5rem) * 960 / 700 + 26rem));
  margin-inline: auto;
  padding: 0.75rem 1rem 1rem;
}

.masthead {
  display: flex;
  flex-wrap: wrap;
  align-items: center;
  justify-content: space-between;
  gap: 0.4rem 1rem;
  margin-bottom: 0.75rem;
}

.masthead h1 { margin: 0; color: var(--gold); font-size: clamp(1.25rem, 2.3vw, 1.8rem); }

.board {
  display: grid;
  grid-template-columns: minmax(0, 1fr) 23rem;
  align-items: start;
  gap: 1rem;
}

@media (width < 960px) {
  main { padding: 0.5rem; }
  .board { grid-template-columns: minmax(0, 1fr); gap: 0.5rem; }
}
