.turn { outline: none; }

.reserves {
  display: grid;
  grid-template-columns: 1fr auto;
  gap: 1rem;
  margin: 0;
  padding-bottom: 0.6rem;
  border-bottom: 1px solid var(--edge);
}

.reserves div { display: block; }
dt { color: #b0a6cc; font-size: 0.7rem; letter-spacing: 0.07em; text-transform: uppercase; }
dd { display: flex; align-items: center; gap: 0.5rem; margin: 0; font-size: 1.2rem; font-weight: 600; }
.peril dd { color: var(--blood); }
