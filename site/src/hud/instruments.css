.instruments { display: flex; flex-wrap: wrap; gap: 0.2rem 1.1rem; margin: 0; white-space: nowrap; }
/* Not text-transform, which a test's browser turns off while the page measures this panel. */
dt { font-size: 0.97rem; line-height: 1.02rem; letter-spacing: 0.055em; font-variant-caps: all-small-caps; color: var(--faint); }
dd { margin: 0; font-size: 1.35rem; font-weight: 650; line-height: 1.2; font-variant-numeric: tabular-nums; }
.fuel dd { display: grid; grid-template-columns: 3.5rem 5.5rem; align-items: center; }
.gauge { height: 0.55rem; border-radius: 1rem; overflow: hidden; background: #ffffff26; }
.gauge span { display: block; height: 100%; background: currentColor; }
.tally { min-width: 7.2rem; }
.tally dt { color: var(--farmer); }
.good { color: var(--grass); }
.bad { color: var(--alarm); }

@media (width <= 780px) {
  .instruments { column-gap: 0.7rem; }
  dt { letter-spacing: 0.01em; }
  dd { font-size: 1.1rem; }
  .fuel dd { grid-template-columns: 2.7rem 2.6rem; }
  .tally { min-width: 5.9rem; }
}

@media (width <= 640px) {
  .tally { display: flex; flex-basis: 100%; gap: 0.6rem; align-items: baseline; }
}

/* A phone that's held sideways, as in style.css. */
@media (width <= 1050px) and (height <= 480px) and (orientation: landscape) {
  .instruments { gap: 0.1rem 0.55rem; }
  dt { font-size: 0.85rem; line-height: 0.9rem; letter-spacing: 0.01em; }
  dd { font-size: 0.95rem; }
  .fuel dd { grid-template-columns: 2.2rem 1.8rem; }
  .tally { display: flex; flex-basis: 100%; gap: 0.4rem; align-items: baseline; }
}
