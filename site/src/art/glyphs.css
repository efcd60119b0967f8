.glyph { width: 20px; max-width: 100%; fill: none; stroke: currentColor; stroke-width: 1.8; stroke-linecap: round; stroke-linejoin: round }
.clue { container-type: inline-size; display: grid; grid-template-columns: minmax(0, 1fr); justify-items: center; gap: 3px; width: 100% }
.dots, .sounds { --dot: 4px; --dot-gap: 2px; display: flex; gap: var(--dot-gap) }
i { flex: none; width: var(--dot); height: var(--dot); border-radius: 2px; background: var(--faint) }

/* A note takes only the height of the dots, so that the signs stay in line. */
.sounds { align-items: center; justify-content: center; max-width: 100%; height: var(--dot) }
.tune { flex: 0 1 auto; min-width: 0; width: 11px; height: 11px; margin-top: 1px; color: var(--trick); stroke-width: 3 }

.craving-star { display: inline-block; width: 15px; vertical-align: -2px; fill: var(--craved); stroke: var(--ink); stroke-width: 1.5; stroke-linejoin: round }

@media (max-width: 560px) {
  .glyph { width: 15px }
  .dots, .sounds { --dot: 3px; --dot-gap: 1px }
}

/* A narrow turn has its dots in rows of two, and a very narrow one has them under its note. */
@container (width < 26px) {
  .sounds { --two-dots: calc(2 * var(--dot) + var(--dot-gap)); height: var(--two-dots) }
  .sounds .dots { flex: none; flex-wrap: wrap; justify-content: center; max-width: var(--two-dots) }
}

@container (width < 12px) {
  .sounds:has(.tune) { flex-direction: column; justify-content: start }
  .tune { flex: none; width: 100cqw; height: 100cqw; margin: 0 }
}

@media (forced-colors: active) {
  i { background: CanvasText }
  .tune { color: CanvasText }
}
