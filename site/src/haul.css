.haul { display: grid; grid-template: auto 1fr auto / minmax(0, 1fr); gap: 8px }
header, footer { display: flex; justify-content: space-between; align-items: center; gap: 6px 12px }
.totals { color: var(--faint) }
.totals b { color: var(--food); font-size: 1.1rem }

.finds { display: flex; gap: 4px; align-items: center; min-height: 92px }

.nothing-yet {
  flex: 1;
  padding: 30px 16px;
  border: 1px dashed var(--rim);
  border-radius: 10px;
  color: var(--faint);
  text-align: center;
}

.find {
  align-items: center;
  place-content: center;
  flex: 0 1 74px;
  min-width: 0;
  padding: 10px 0 5px;
  font-size: 0.66rem;
  line-height: 1.25;
  opacity: 1;
  animation: deal 0.35s ease-out;
  transition: opacity 0.15s, rotate 0.15s;
}

.find[aria-pressed="false"] { opacity: 0.4; rotate: 5deg }
.find[aria-pressed="false"] :global(.name) { text-decoration: line-through }
.find :global(.scrap) { width: min(40px, 90%); height: 40px; margin: 8px 0 0 }
.find :global(.name) { max-width: 100%; overflow: hidden; text-overflow: ellipsis }

/* A big haul is squeezed into the height of one row, so that the buttons never move. */
@media (min-width: 561px) {
  .crowded { display: grid; grid-template-columns: repeat(auto-fit, minmax(2.6rem, 1fr)); grid-auto-rows: minmax(2.75rem, 1fr); align-items: stretch }
  .crowded :global(.name) { display: none }
  .crowded .find { container-type: size; max-width: 74px; height: auto; padding: 0; font-size: 0.6rem }
  .crowded .find :global(.craving-star) { top: -4px; width: 14px }
}

/* Once that takes two rows, each card has its picture beside its food. */
@container (height < 4rem) {
  .find :global(.food) { left: 3px }
  .find :global(.scrap) { justify-self: end; width: min(24px, 100cqw - 1.5rem); height: 24px; margin: 2px 2px 1px 0 }
}

.urgent { color: var(--nearly-awake); font-weight: 600 }
.escape { flex: none; gap: 10px; min-height: 44px; padding-block: 0; background: var(--bone); color: var(--ink); touch-action: manipulation }
.escape.empty-handed { background: var(--raised); color: var(--faint) }
.escape strong { font: 700 1.1rem var(--font-heading) }
#about-escape { display: flex; align-items: center; gap: 10px }
.footnotes { display: grid; gap: 2px }
.footnotes:empty { display: none }
.escape :global(.footnote) { margin: 0; padding: 0 8px; line-height: 17px }

@keyframes deal { from { transform: translateX(-60px) rotateY(90deg) scale(1.3) } }

@media (max-width: 560px) {
  footer { flex-direction: column-reverse; align-items: stretch }
  .escape { gap: 8px; padding-inline: 6px }
  .steps { line-height: 1.15; white-space: normal }
  .finds { order: 1; flex-wrap: wrap }
  .find { flex-basis: calc(25% - 3px) }
}

@media (min-width: 961px) and (max-height: 770px) {
  .haul { gap: 4px; padding-block: 6px 8px }
}

@media (forced-colors: active) {
  .find[aria-pressed="false"] { opacity: 0.8; border-style: dashed }
}
