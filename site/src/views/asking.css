.asking { display: grid; gap: 0.4rem; }
.asking h3 { font-size: 1.05rem; }
.asking p { font-size: 0.875rem; }

ul {
  display: grid;
  grid-template-columns: repeat(auto-fill, minmax(9rem, 1fr));
  gap: 0.4rem;
  margin: 0;
  padding: 0;
  list-style: none;
}

li { display: grid; margin: 0; }

.ask {
  display: grid;
  grid-template-columns: 1fr auto;
  align-content: center;
  align-items: center;
  gap: 0 0.4rem;
  min-height: 2.75rem;
  padding: 0.2rem 0.6rem;
  border: 1px solid var(--edge);
  border-radius: 12px;
  background: var(--ledge);
  font-size: 0.9rem;
  line-height: 1.25;
  text-align: start;
  cursor: pointer;
}

.ask:hover { border-color: var(--gold); background: #332955; }
.ask small { grid-column: 1 / -1; color: #cbc3e0; }
