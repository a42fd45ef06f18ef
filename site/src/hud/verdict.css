.unrewarded { color: var(--gold); }

dl { column-gap: 1.2rem; }
dl div { display: flex; justify-content: space-between; }
dt { color: var(--faint); }
dd { margin: 0; font-weight: 650; }

.rosettes { display: grid; grid-template-columns: repeat(3, auto); gap: 0.3rem; margin: 0; padding: 0; list-style: none; }
li { display: grid; justify-items: center; margin: 0; padding: 0.4rem 0.3rem; border-radius: 0.6rem; border: 1px dashed #ffffff40; color: var(--faint); line-height: 1.25; }
li :global(svg) { width: 1.7rem; height: 1.7rem; }
li.won { border: 1px solid; background: #ffffff14; color: var(--ribbon); }

@media (width > 640px) {
  .rosettes { white-space: nowrap; }
}

/* A short window has no room for the rosettes' pictures. */
@media (height <= 480px) {
  dl div { gap: 0.5rem; }
  .rosettes { text-align: center; }
  li :global(svg) { display: none; }
}

/* On the narrowest phones, the jokes would push the result over the toolbar. */
@media (width <= 350px) {
  .notice .aside { display: none; }
}

/* A window has at most one of these shapes, so none of them has to undo another. */

/* An upright phone, where each rosette's picture is beside its words. */
@media (width <= 640px) and (height > 480px) {
  dl { display: grid; grid-template-columns: auto auto; }
  li { grid-template-columns: auto auto; justify-content: center; justify-items: start; column-gap: 0.15rem; padding: 0.2rem; }
  li :global(svg) { grid-row: span 2; align-self: center; width: 1.4rem; }
}

/* A phone that's held sideways. */
@media (width <= 1050px) and (height <= 480px) and (orientation: landscape) {
  dl { display: flex; }
  li { padding: 0.15rem; }
}

/* Short, but wider than a phone. */
@media (width > 1050px) and (height <= 480px) {
  dl { display: flex; }
  li { display: block; padding: 0.15rem 0.3rem; }
}

/* Short, and narrower still. */
@media (height <= 480px) and (orientation: portrait) {
  dl { display: grid; grid-template-columns: auto auto; }
  li { display: block; padding: 0.2rem; }
}
