.pleas { display: grid; gap: 0.5rem; margin: 0; padding: 0; list-style: none; }

.pleas li {
  display: flex;
  align-items: center;
  justify-content: space-between;
  gap: 0.75rem;
  margin: 0;
  padding-inline-start: 0.7rem;
  border-inline-start: 2px solid var(--blood);
}

.pleas small { display: block; color: #cbc3e0; line-height: 1.3; }
