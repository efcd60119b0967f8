/* The haul and the snatch each size the card in their own sheets. */
.face {
  position: relative;
  display: grid;
  grid-template-columns: minmax(0, 1fr);
  justify-items: center;
  gap: 0;
  border-radius: 8px;
  background: var(--bone);
  color: var(--ink);
}

.food { position: absolute; top: 2px; left: 6px; color: #38600f; font-size: 1rem }
.name { font-weight: 700; letter-spacing: -0.03em; white-space: nowrap }

.craved { background: color-mix(in srgb, var(--craved) 55%, var(--bone)) }
.craved :global(.craving-star) { position: absolute; top: -6px; right: -3px; width: 18px }
