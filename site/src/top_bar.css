header { display: flex; align-items: center; flex-wrap: wrap; gap: 0 20px; padding: 8px 0 }
h1 { margin-right: auto; font-size: clamp(1.2rem, 4vw, 1.7rem) }
.progress { display: flex; align-items: center; gap: 10px }
.larder { color: var(--faint) }
.larder b { color: var(--food); font-size: 1.2rem }
.tools { display: flex }

/* From this width, the news of a lost save takes the title's place. */
@media (min-width: 820px) {
  h1:has(+ :global(.lost-save)) { position: absolute; clip-path: inset(50%) }
}

@media (max-width: 720px) {
  header { column-gap: 0; padding-block: 4px 6px }
  .progress { --chick-size: 24px; order: 1; width: 100% }
}
