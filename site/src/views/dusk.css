.faces { display: flex; gap: 0.4rem; margin-block: 0.15rem; }

.face {
  display: grid;
  place-content: center;
  width: 2rem;
  height: 2rem;
  padding: 0.3rem;
  border-radius: 7px;
  font-size: 0.68rem;
}

.pasture .face { --drop: #c72a45; background: #f3ead6; box-shadow: 0 2px #b3a68c; }
.forest .face { --drop: #ffe9c2; background: #a82d52; box-shadow: 0 2px #66193a; }
.odds { color: white; }
.company { color: inherit; }
.faces .caption { width: 2.8rem; align-self: center; line-height: 1.2; }
.obituary, .promise-news { padding: 0.5rem 0.75rem; border-radius: 10px; background: #4a1a30; }

:global(.sideways) .faces { flex-wrap: wrap; gap: 0.2rem; }
:global(.sideways) .face { width: 1.65rem; height: 1.65rem; padding: 0.2rem; font-size: 0.6rem; }

@media (width < 360px) {
  .faces { gap: 0.2rem; }
  .face { width: 1.65rem; height: 1.65rem; padding: 0.2rem; font-size: 0.6rem; }
}

/* A die keeps its colors, and the outline sets it off from any theme's background. */
@media (forced-colors: active) {
  .face { forced-color-adjust: none; outline: 1px solid CanvasText; }
}
