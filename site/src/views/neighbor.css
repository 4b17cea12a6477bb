header { display: flex; align-items: center; justify-content: space-between; }
h3 { font-size: 1.15rem; }
ul { margin: 0; padding: 0; list-style: none; }
li { display: flex; justify-content: space-between; margin: 0; }
li, p { font-size: 0.875rem; }
li b { color: var(--blood); }
li.fond b { color: var(--mint); }
