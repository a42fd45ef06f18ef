.logbook { width: 42rem; max-width: calc(100vw - 1rem); }
.logbook :global(:is(th, td)) { background: var(--night); }
.logbook :global(.link) { text-align: start; white-space: normal; }
.ribbon { display: inline-block; margin-right: 0.4rem; color: var(--ribbon); white-space: nowrap; }

form { display: flex; flex-direction: row; gap: 0.5rem; }
label { flex: 1; min-width: 0; }
.logbook :global(input) { user-select: text; }
form button { flex: none; align-self: end; }

@media (width <= 640px) {
  .logbook { padding: 1rem 0.7rem; }
  .logbook :global(:is(th, td)) { padding-inline: 0.3rem; white-space: normal; }
}
