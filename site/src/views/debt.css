.debt {
  display: grid;
  grid-template-columns: 1fr auto;
  align-items: center;
  gap: 0.25rem 0.5rem;
  padding-inline-start: 0.7rem;
  border-inline-start: 2px solid var(--gold);
}

.debt p { color: var(--gold); }
.debt small { grid-column: 1 / -1; }
.kept { border-color: var(--mint); }
.kept p { color: var(--mint); }
.due { color: var(--blood); line-height: 1.3; }
