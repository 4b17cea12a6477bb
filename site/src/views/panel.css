.turn { outline: none; }

.reserves {
  display: grid;
  grid-template-columns: 1fr auto;
  gap: 1rem;
  margin: 0;
  padding-bottom: 0.6rem;
  border-bottom: 1px solid var(--edge);
}

.reserves div { display: block; }
dd { display: flex; align-items: center; gap: 0.5rem; margin: 0; font-size: 1.2rem; font-weight: 600; }
.peril dd { color: var(--blood); }

.waiting { padding-block: 4.5rem; color: #b0a6cc; font-style: italic; font-weight: 400; text-align: center; }

.welcome { padding-bottom: 0.75rem; border-bottom: 1px solid var(--edge); font-size: 1rem; }
.welcome strong { color: white; }

/* Your reserves stay in sight while the rest of the panel scrolls under them. */
:global(.sideways) .reserves {
  position: sticky;
  top: 0;
  z-index: 1;
  margin-top: -0.5rem;
  padding-block: 0.25rem;
  background: var(--rock);
}

:global(.sideways) .reserves div { display: flex; flex-wrap: wrap; align-items: center; gap: 0 0.5rem; }
