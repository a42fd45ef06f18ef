@import "stet/look";

@palette { color: #8fd14f; gray: cool }

:root {
  --font-heading: "Iowan Old Style", Palatino, Georgia, serif;
  --night: #1b2042;
  --faint: #b9bfdf;
  --gold: #ffd257;
  --grass: #a5ec6c;
  --farmer: #ff9bf0;
  --alarm: #ff9485;
}

html, body { height: 100%; overflow: hidden; background: linear-gradient(70deg, #3c4680, #8a86b4 60%, #f0c0a4); }

canvas { position: fixed; inset: 0; width: 100%; height: 100%; touch-action: none; user-select: none; cursor: crosshair; }

/* Everything else floats over the canvas, and only its buttons take the pointer. */
.hud {
  position: fixed;
  inset: 0.9rem;
  display: grid;
  grid-template:
    "flight toolbar" auto
    "notice notice" minmax(0, 1fr)
    "radio actions" auto / minmax(0, 1fr) auto;
  gap: 0.6rem;
  place-items: start;
  color: #fff8ee;
  pointer-events: none;
  user-select: none;
}

.hud :is(h1, h2, p, dl) { margin: 0; }
.hud :is(button, dialog) { pointer-events: auto; }
.hud dialog { background: var(--night); }
.hud dialog h2 { outline: none; }
.hud button:not(.primary, .ghost, .link) { background: #ffffff1f; }
.hud button:not(.primary, .link):hover { background: #ffffff33; }

.sign svg { stroke-width: 3.2; }

.panel { padding: 0.65rem 1rem; border-radius: 0.8rem; background: var(--night); box-shadow: 0 4px 18px #0b0d2455; }

.flight { grid-area: flight; }
.flight h2 { padding-bottom: 0.3rem; font: 700 1.15rem var(--font-heading); }
.trouble { color: var(--alarm); font-size: 0.85rem; }
.hud small { color: var(--faint); font: 0.8rem var(--font-sans); }

.notice { grid-area: notice; align-self: end; display: grid; gap: 0.7rem; max-width: 24.5rem; padding: 1.1rem 1.2rem; }
.notice h1 { font-size: 1.75rem; line-height: 1.1; }
.notice h2 { font: 700 1.45rem var(--font-heading); }
.notice dl div { display: flex; justify-content: space-between; }
.notice dt { color: var(--faint); }
.notice dd { margin: 0; font-weight: 650; }

.unrewarded { color: var(--gold); }

.rosettes { display: grid; grid-template-columns: repeat(3, auto); gap: 0.3rem; margin: 0; padding: 0; list-style: none; }
.rosettes li { display: grid; justify-items: center; margin: 0; padding: 0.4rem 0.3rem; border-radius: 0.6rem; border: 1px dashed #ffffff40; color: var(--faint); line-height: 1.25; white-space: nowrap; }
.rosettes svg { width: 1.7rem; height: 1.7rem; }
.rosettes .won { border: 1px solid; background: #ffffff14; color: var(--ribbon); }
.rosette-landed { --ribbon: var(--gold); }
.rosette-thrifty { --ribbon: var(--grass); }
.rosette-drover { --ribbon: var(--farmer); }

.hud .logbook { width: 42rem; max-width: calc(100vw - 1rem); }
.logbook :is(th, td) { background: var(--night); }
.logbook input { user-select: text; }
.logbook .link { text-align: start; white-space: normal; }

.radio { grid-area: radio; align-self: end; display: flex; gap: 0.7rem; align-items: center; font: italic 1.15rem/1.3 var(--font-heading); }
.radio svg { flex: none; color: var(--grass); }
.nerves-tense svg { color: var(--gold); }
.nerves-frayed svg { color: var(--alarm); }

@media (prefers-reduced-motion: no-preference) {
  .nerves-frayed svg { animation: tremble 0.12s infinite alternate; }
}

@keyframes tremble { from { rotate: -7deg; } to { rotate: 7deg; } }

.toolbar { grid-area: toolbar; justify-self: end; display: flex; padding: 0.3rem; }
.toolbar button { color: inherit; }

.actions { grid-area: actions; place-self: end; display: grid; grid-template-columns: auto auto 1fr; gap: 0.5rem; padding: 0.6rem; }
.actions :is(small, p) { grid-column: span 3; text-align: center; }
.actions p { justify-self: center; max-width: 17rem; color: var(--gold); font-weight: 650; line-height: 1.3; }
.actions button { min-height: 2.9rem; font-size: 1.05rem; }

/* In a small window, a notice would cover the booster. */
@media (max-width: 1050px) {
  .notice { max-width: 19.5rem; gap: 0.45rem; padding: 0.8rem; font-size: 0.8rem; }
  .notice :is(h1, h2) { font-size: 1.25rem; }
}

@media (max-height: 480px) {
  .notice { max-width: 27rem; gap: 0.3rem; padding: 0.55rem 0.8rem; }
  .notice .aside, .rosettes svg { display: none; }
  .notice dl { display: flex; gap: 1.2rem; }
  .notice dl div { gap: 0.5rem; }
  .rosettes li { display: block; padding: 0.15rem 0.3rem; text-align: center; }
  .radio { font-size: 0.95rem; }
}

@media (max-width: 640px) {
  .hud {
    inset: 0.5rem;
    grid-template:
      "flight toolbar" auto
      "notice notice" minmax(0, 1fr)
      "radio radio" auto
      "actions actions" auto / minmax(0, 1fr) auto;
    gap: 0.4rem;
  }

  .hud .logbook { padding: 1rem 0.7rem; }
  .logbook :is(th, td) { padding-inline: 0.3rem; white-space: normal; }
  .notice dl { display: grid; grid-template-columns: auto auto; column-gap: 1.2rem; }
  .rosettes li { grid-template-columns: auto auto; justify-content: center; justify-items: start; column-gap: 0.15rem; padding: 0.2rem; white-space: normal; }
  .rosettes svg { grid-row: span 2; align-self: center; width: 1.4rem; }
  .toolbar { flex-direction: column; }
  .radio { font-size: 1rem; }
  .radio, .actions, .notice { justify-self: stretch; max-width: none; }
}

@media (max-width: 350px) {
  .notice[aria-label="Result"] .aside { display: none; }
  .actions button { padding-inline: 0.5rem; }
}

/* On a phone that's held sideways, the panels keep to the corners, and the booster has the middle.
   A notice and the actions never show together. */
@media (max-width: 1050px) and (max-height: 480px) and (orientation: landscape) {
  .hud {
    inset: 0.5rem;
    grid-template:
      "flight toolbar" auto
      "radio notice" minmax(0, 1fr) / minmax(14rem, 1fr) auto;
    gap: 0.4rem;
  }

  .flight { width: 14rem; padding: 0.45rem 0.6rem; }
  .flight h2 { padding-bottom: 0.1rem; font-size: 1rem; }
  .toolbar { display: grid; grid-template-columns: repeat(3, auto); }
  .radio { justify-self: start; gap: 0.5rem; max-width: 16rem; padding: 0.45rem 0.6rem; font-size: 0.85rem; }
  .notice, .actions { grid-area: notice; place-self: end; max-width: 20rem; }
  .notice dl { display: flex; }
  .rosettes li { display: grid; grid-template-columns: auto; justify-items: center; padding: 0.15rem; }
  .actions { gap: 0.3rem; padding: 0.4rem; }
  .actions p { font-size: 0.85rem; }
  .actions button { padding-inline: 0.7rem; }
}
