header { display: flex; align-items: center; flex-wrap: wrap; gap: 0 20px; padding: 8px 0 }
h1 { margin-right: auto; font-size: clamp(1.2rem, 4vw, 1.7rem) }
.progress { display: flex; align-items: center; gap: 10px }
.larder { color: var(--faint) }
.larder b { color: var(--food); font-size: 1.2rem }
.tools { display: flex }

.lost-save { order: 2; width: 100%; display: flex; align-items: center; justify-content: space-between; gap: 8px; margin-top: 4px; padding: 1px 2px 1px 10px; font-size: 0.82rem; line-height: 1.15 }
.lost-save button { flex: none }

/* Where it fits, the news takes the title's place, so that a laptop still needs no scrolling. */
@media (min-width: 820px) {
  .lost-save { order: 0; flex: 1; margin: 0 }
  h1:has(+ .lost-save) { position: absolute; clip-path: inset(50%) }
}

@media (max-width: 720px) {
  header { column-gap: 0; padding-block: 4px 6px }
  .progress { --chick-size: 24px; order: 1; width: 100% }
}
