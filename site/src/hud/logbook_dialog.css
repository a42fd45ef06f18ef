form { display: flex; flex-direction: row; gap: 0.5rem; }
label { flex: 1; min-width: 0; }
form button { flex: none; align-self: end; }
.ribbon { display: inline-block; margin-right: 0.4rem; color: var(--ribbon); white-space: nowrap; }
