@import "stet/look";

/* This sheet has the page, its panels, and what several views share. What's inside the instruments,
   the signs, the result and the logbook is styled beside each one's view, in src/hud. */

@palette { color: #8fd14f; gray: cool }

:root {
  --font-heading: "Iowan Old Style", Palatino, Georgia, serif;
  --night: #1b2042;
  --faint: #b9bfdf;
  --gold: #ffd257;
  --grass: #a5ec6c;
  --farmer: #ff9bf0;
  --alarm: #ff9485;
}

html, body { height: 100%; overflow: hidden; background: linear-gradient(70deg, #3c4680, #8a86b4 60%, #f0c0a4); }

canvas { position: fixed; inset: 0; width: 100%; height: 100%; touch-action: none; user-select: none; cursor: crosshair; }

/* Everything else floats over the canvas, and only its buttons take the pointer. */
.hud {
  position: fixed;
  inset: 0.9rem;
  display: grid;
  grid-template:
    "flight toolbar" auto
    "notice notice" minmax(0, 1fr)
    "radio actions" auto / minmax(0, 1fr) auto;
  gap: 0.6rem;
  place-items: start;
  color: #fff8ee;
  pointer-events: none;
  user-select: none;
}

.hud :is(h1, h2, p, dl) { margin: 0; }
.hud :is(button, dialog) { pointer-events: auto; }
.hud dialog { background: var(--night); }
.hud dialog h2 { outline: none; }
.hud button:not(.primary, .ghost, .link) { background: #ffffff1f; }
.hud button:not(.primary, .link):hover { background: #ffffff33; }

.panel { padding: 0.65rem 1rem; border-radius: 0.8rem; background: var(--night); box-shadow: 0 4px 18px #0b0d2455; }

.flight { grid-area: flight; }
.flight h2 { padding-bottom: 0.3rem; font: 700 1.15rem var(--font-heading); }
.trouble { color: var(--alarm); font-size: 0.85rem; }
.hud small { color: var(--faint); font: 0.8rem var(--font-sans); }

.notice { grid-area: notice; align-self: end; display: grid; gap: 0.7rem; max-width: 24.5rem; padding: 1.1rem 1.2rem; }
.notice h1 { font-size: 1.75rem; line-height: 1.1; }
.notice h2 { font: 700 1.45rem var(--font-heading); }

/* The result and the logbook both show rosettes. */
.rosette-landed { --ribbon: var(--gold); }
.rosette-thrifty { --ribbon: var(--grass); }
.rosette-drover { --ribbon: var(--farmer); }

.radio { grid-area: radio; align-self: end; display: flex; gap: 0.7rem; align-items: center; font: italic 1.15rem/1.3 var(--font-heading); }
.radio svg { flex: none; color: var(--grass); }
.nerves-tense svg { color: var(--gold); }
.nerves-frayed svg { color: var(--alarm); }

@media (prefers-reduced-motion: no-preference) {
  .nerves-frayed svg { animation: tremble 0.12s infinite alternate; }
}

@keyframes tremble { from { rotate: -7deg; } to { rotate: 7deg; } }

.toolbar { grid-area: toolbar; justify-self: end; display: flex; padding: 0.3rem; }
.toolbar button { color: inherit; }

.actions { grid-area: actions; place-self: end; display: grid; grid-template-columns: auto auto 1fr; gap: 0.5rem; padding: 0.6rem; }
.actions :is(small, p) { grid-column: span 3; text-align: center; }
.actions p { justify-self: center; max-width: 17rem; color: var(--gold); font-weight: 650; line-height: 1.3; }
.actions button { min-height: 2.9rem; font-size: 1.05rem; }

/* In a small window or a short one, a notice of the usual size would cover the booster. */
@media (width <= 1050px) {
  .notice { font-size: 0.8rem; }
  .notice :is(h1, h2) { font-size: 1.25rem; }
}

@media (width <= 1050px) and (height > 480px) {
  .notice { gap: 0.45rem; padding: 0.8rem; }
}

@media (height <= 480px) {
  .notice { gap: 0.3rem; padding: 0.55rem 0.8rem; }
  .notice .aside { display: none; }
}

/* A window has at most one of the next four shapes, so none of them has to undo another. */

/* Small, but larger than a phone. */
@media (width > 640px) and (width <= 1050px) and (height > 480px) {
  .notice { max-width: 19.5rem; }
}

/* Short, but wider than a phone. */
@media (width > 1050px) and (height <= 480px) {
  .notice { max-width: 27rem; }
  .radio { font-size: 0.95rem; }
}

/* An upright phone, or any other narrow window that isn't a sideways one. The panels are stacked. */
@media (width <= 640px) and (orientation: portrait), (width <= 640px) and (height > 480px) {
  .hud {
    inset: 0.5rem;
    grid-template:
      "flight toolbar" auto
      "notice notice" minmax(0, 1fr)
      "radio radio" auto
      "actions actions" auto / minmax(0, 1fr) auto;
    gap: 0.4rem;
  }

  .toolbar { flex-direction: column; }
  .radio { font-size: 1rem; }
  .radio, .actions, .notice { justify-self: stretch; max-width: none; }
}

/* A phone that's held sideways. The panels keep to the corners, and the booster has the middle.
   A notice and the actions never show together. */
@media (width <= 1050px) and (height <= 480px) and (orientation: landscape) {
  .hud {
    inset: 0.5rem;
    grid-template:
      "flight toolbar" auto
      "radio notice" minmax(0, 1fr) / minmax(14rem, 1fr) auto;
    gap: 0.4rem;
  }

  .flight { width: 14rem; padding: 0.45rem 0.6rem; }
  .flight h2 { padding-bottom: 0.1rem; font-size: 1rem; }
  .toolbar { display: grid; grid-template-columns: repeat(3, auto); }
  .radio { gap: 0.5rem; max-width: 16rem; padding: 0.45rem 0.6rem; font-size: 0.85rem; }
  .notice, .actions { grid-area: notice; place-self: end; max-width: 20rem; }
  .actions { gap: 0.3rem; padding: 0.4rem; }
  .actions p { font-size: 0.85rem; }
  .actions button { padding-inline: 0.7rem; }
}

/* The narrowest upright phones. */
@media (width <= 350px) and (orientation: portrait) {
  .actions button { padding-inline: 0.5rem; }
}
