.haul { display: grid; grid-template: auto 1fr auto / minmax(0, 1fr); gap: 8px }
header, footer { display: flex; justify-content: space-between; align-items: center; gap: 6px 12px }
.totals { color: var(--faint) }
.totals b { color: var(--food); font-size: 1.1rem }

.finds { display: flex; flex-wrap: wrap; gap: 6px; align-content: center; min-height: 92px }

.nothing-yet {
  flex: 1;
  padding: 30px 16px;
  border: 1px dashed var(--rim);
  border-radius: 10px;
  color: var(--faint);
  text-align: center;
}

.find {
  position: relative;
  display: grid;
  gap: 0;
  place-items: center;
  place-content: center;
  width: 70px;
  padding: 10px 0 5px;
  border-radius: 8px;
  background: var(--bone);
  color: var(--ink);
  font-size: 0.66rem;
  line-height: 1.25;
  opacity: 1;
  animation: deal 0.35s ease-out;
  transition: opacity 0.15s, rotate 0.15s;
}

.find[aria-pressed="false"] { opacity: 0.4; rotate: 5deg }
.find[aria-pressed="false"] .name { text-decoration: line-through }
.find :global(.scrap) { width: 40px; height: 40px; margin: 6px 0 2px 8px }
.name { font-weight: 700; letter-spacing: -0.03em; white-space: nowrap }
.food { position: absolute; top: 2px; left: 6px; color: #38600f; font-size: 1rem }

.urgent { color: var(--nearly-awake); font-weight: 600 }
.escape { flex: none; gap: 10px; min-height: 44px; background: var(--bone); color: var(--ink); touch-action: manipulation }
.escape strong { font: 700 1.1rem var(--font-heading) }
#about-escape { display: flex; align-items: center; gap: 10px }
.escape :global(.footnote) { margin: 0; padding-inline: 8px }

@keyframes deal { from { transform: translateX(-60px) rotateY(90deg) scale(1.3) } }

@media (max-width: 560px) {
  footer { flex-direction: column; align-items: stretch }
}
