.stage {
  position: relative;
  container-type: inline-size;
  overflow: hidden;
  border-radius: 18px;
  background: #171225;
}

.picture { position: relative; }
canvas { display: block; width: 100%; }

.skip { position: absolute; inset: auto 0.4rem 0.3rem auto; }

@media (width >= 960px) {
  .stage { position: sticky; top: 0.5rem; }
}

:global(.sideways) .stage { position: relative; top: 0; grid-row: 1 / -1; grid-column: 1; align-self: center; }
