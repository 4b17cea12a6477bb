.help { width: min(48rem, 100vw - 1.5rem); max-width: none; background: var(--rock); }
header { display: flex; align-items: center; justify-content: space-between; gap: 1rem; }
h2 { margin: 0; font: 600 1.6rem var(--font-heading); }
h3 { margin: 0 0 0.25rem; color: var(--gold); }
p { margin: 0 0 0.4rem; color: #cbc3e0; }
b { color: white; }

.topics {
  display: grid;
  grid-template-columns: repeat(auto-fit, minmax(16rem, 1fr));
  gap: 0.75rem 2rem;
  margin-top: 1rem;
}
