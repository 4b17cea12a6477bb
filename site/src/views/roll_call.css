small { color: #b0a6cc; }

/* The table is tightened to fit beside the stage. */
.roll-call :global(:is(th, td)) { height: auto; padding: 0.4rem 0.2rem; background: none; white-space: normal; }
.roll-call :global(th button) { gap: 0.1rem; margin: 0; padding: 0; white-space: nowrap; }
