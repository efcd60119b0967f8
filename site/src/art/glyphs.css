.glyph { width: 20px; max-width: 100%; fill: none; stroke: currentColor; stroke-width: 1.8; stroke-linecap: round; stroke-linejoin: round }
.clue { display: grid; grid-template-columns: minmax(0, 1fr); justify-items: center; gap: 3px; width: 100% }
.dots { display: flex; gap: 2px; height: 4px }
i { width: 4px; border-radius: 2px; background: var(--faint) }

/* A note takes only the height of the dots, so that the signs stay in line. */
.sounds { display: flex; align-items: center; justify-content: center; gap: 2px; max-width: 100%; height: 4px }
.tune { flex: 0 1 auto; min-width: 0; width: 11px; height: 11px; margin-top: 1px; color: var(--trick); stroke-width: 3 }

.craving-star { display: inline-block; width: 15px; vertical-align: -2px; fill: var(--craved); stroke: var(--ink); stroke-width: 1.5; stroke-linejoin: round }

@media (max-width: 560px) {
  .glyph { width: 15px }
  .sounds, .dots { gap: 1px }
  i { width: 3px }
}
