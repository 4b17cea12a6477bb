/* The beads keep clear of the title, the names and the key by way of Layout.words, in
   scene/layout.stet. If you move or resize any of those here, change that to match.
   scene/stringing.tests measures the page, and fails if words lie over a bead. */
hgroup { position: absolute; inset: 2cqw auto auto 2.4cqw; max-width: 36cqw; }
hgroup h2 { margin: 0; font: 600 max(15px, 2.6cqw) var(--font-heading); }
hgroup p { margin: 0; color: #cbc3e0; font-size: max(10px, 1.4cqw); line-height: 1.2; }

.knot {
  position: absolute;
  width: 9cqw;
  height: 9cqw;
  border-radius: 50%;
  font-size: max(12px, 1.7cqw);
  cursor: pointer;
  translate: -50% -50%;
}

.knot.narrow { width: 13cqw; height: 13cqw; }
.knot:hover { background: #ffffff1c; }
.knot span { position: absolute; inset: 103% -1em auto; text-align: center; }
.knot.upper span { inset: auto -1em 103%; }

.web-key {
  display: flex;
  align-items: end;
  justify-content: space-between;
  padding: 0.75rem 1rem;
  color: #cbc3e0;
  font-size: 0.8rem;
}

label { width: 10rem; font-size: inherit; pointer-events: auto; }
ul { margin: 0; padding: 0; list-style: none; }
li { display: flex; align-items: center; gap: 0.5em; margin: 0; }
i { width: 1em; height: 1em; border: 2px solid; border-radius: 50%; }
.supper { background: #f0485e; }

.life {
  border: 0;
  background: #fff3c4;
  clip-path: polygon(50% 0, 63% 37%, 100% 50%, 63% 63%, 50% 100%, 37% 63%, 0 50%, 37% 37%);
  scale: 1.4;
}

/* A large stage has room for the key in its corners. */
@container (width >= 620px) {
  .web-key { position: absolute; inset: auto 0 0; pointer-events: none; }
}

/* On the smallest stages, a title on two lines would push the hint onto Pico. */
@container (width < 330px) {
  hgroup { top: 1cqw; }
  hgroup h2 { font-size: 12px; }
}

/* The web keeps its colors in any theme, so its portraits and its key have to keep theirs. */
@media (forced-colors: active) {
  .knot { forced-color-adjust: none; border: 0; background: none; }
  .knot span { forced-color-adjust: auto; }
  label { background: Canvas; }
  ul { forced-color-adjust: none; padding: 0.2em 0.5em; background: #151029; color: white; }
}
