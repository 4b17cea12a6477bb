small { color: #b0a6cc; }

/* The table is tightened to fit beside the stage. */
.roll-call :global(:is(th, td)) { height: auto; padding: 0.4rem 0.2rem; background: none; white-space: normal; }
.roll-call :global(th button) { gap: 0.1rem; margin: 0; padding: 0; white-space: nowrap; }

.natures { display: grid; grid-template-columns: auto 1fr; gap: 0.3rem 0.75rem; margin: 0; }
dt, dd { margin: 0; color: #cbc3e0; font-size: 0.8rem; line-height: 1.3; }
dt { color: white; font-weight: 600; }
