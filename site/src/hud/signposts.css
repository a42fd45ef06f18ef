/* These are in pixels, since signs.stet has to know how much room they take. */
.sign {
  position: fixed;
  translate: -50% -50%;
  display: flex;
  gap: 2px;
  align-items: center;
  height: 16px;
  padding: 0 5px;
  border-radius: 13px;
  background: var(--night);
  color: var(--gold);
  font-size: 11px;
  font-weight: 650;
  font-variant-numeric: tabular-nums;
  white-space: nowrap;
}

.pointer { height: 26px; max-width: 112px; padding: 0 8px 0 3px; border: 1px solid; font-size: 12px; }
.farmers { color: var(--farmer); }
span { display: grid; font-size: 17px; }
span :global(svg) { stroke-width: 3.2; }
