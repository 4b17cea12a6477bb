.choice {
  display: grid;
  justify-content: stretch;
  gap: 0.3rem;
  width: 100%;
  padding: 0.7rem 0.9rem;
  border: 1px solid var(--edge);
  border-radius: 12px;
  background: var(--ledge);
  text-align: start;
  white-space: normal;
  cursor: pointer;
  transition: border-color 0.15s, background 0.15s;
}

.choice:hover { border-color: var(--gold); background: #332955; }
.choice strong { color: var(--gold); font-size: 1.05rem; }
.outcome { display: grid; gap: 0.3rem; color: #cbc3e0; font-size: 0.875rem; line-height: 1.35; }

.drops { display: inline-flex; flex-wrap: wrap; justify-content: center; gap: 0.25em; }

.drops i {
  width: 0.7em;
  height: 0.7em;
  border-radius: 0 50% 50%;
  background: var(--drop, #f0485e);
  rotate: 45deg;
}

.hearts { display: flex; align-items: center; min-height: 1em; gap: 0.1em; color: #ffffff55; }
.hearts span { display: flex; }
.hearts :global(svg) { width: 0.95em; height: 0.95em; }
.full { color: #ff9db5; }
.full :global(svg) { fill: currentColor; }
.cracked { color: #9fc4ff; }

:global(.sideways) .choice { gap: 0; padding: 0.3rem 0.75rem; }

@media (forced-colors: active) {
  .drops { forced-color-adjust: none; }
}
