.calendar { display: flex; flex: 0 1 38rem; align-items: center; gap: 0.75rem; min-width: 0; }
p { margin: 0; color: #cbc3e0; white-space: nowrap; }
p b { color: white; }
ol { display: flex; flex: 1; min-width: 0; margin: 0; padding: 0; list-style: none; }

li {
  display: flex;
  flex: 1;
  justify-content: center;
  min-width: 0;
  margin: 0;
  padding: 0.35rem 2px;
  border-radius: 1rem;
  color: #b0a6cc;
}

.balmy { color: var(--mint); }
.moonlit { color: #fff4d6; }
.storm { color: var(--blood); }
.past { opacity: 0.3; }
li[aria-current="true"] { background: var(--gold); color: #241629; }

@media (width < 1140px) {
  .calendar { flex-basis: 100%; order: 1; font-size: 0.85rem; }
}

/* A phone has room only for the next few nights. */
.narrow ol { flex-wrap: wrap; height: 1.75rem; overflow: hidden; }
.narrow li { flex: none; align-items: center; width: 1.75rem; height: 1.75rem; }
.narrow .past { display: none; }

:global(.sideways) .calendar { flex: 1; order: 0; font-size: 0.85rem; }

@media (forced-colors: active) {
  .past { opacity: 0.5; }
  li[aria-current="true"] { forced-color-adjust: none; background: Highlight; color: HighlightText; }
}
