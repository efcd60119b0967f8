/* Left to itself, the browser would scroll to keep the meter in place as the haul above it grows. */
.game { max-width: 1280px; margin: auto; padding: 0 16px 16px; overflow-anchor: none }

main { display: grid; grid-template-columns: minmax(0, 1fr) 330px; gap: 12px; padding: 0; outline: none }
aside { display: grid; grid-template: 1fr auto / minmax(0, 1fr); gap: 10px }

/* The tricks share a row with the trail, so that they add nothing to the height. */
main:has(> :global(.tricks)) > :global(.trail) { grid-column: auto }

.tabletop { grid-column: 1 / -1; display: grid; grid-template-columns: 1fr 1fr; gap: 14px }

@media (max-width: 960px) {
  .game { padding-inline: 8px }
  main, .tabletop { grid-template-columns: minmax(0, 1fr); gap: 10px }

  /* The moves come straight after the picture, so that both are in view. */
  aside { order: 1; grid-template: none / repeat(auto-fit, minmax(min(300px, 100%), 1fr)) }
}

@media (min-width: 961px) and (max-height: 820px) {
  .game { padding-bottom: 2px }
}

@media (min-width: 961px) and (max-height: 770px) {
  main, aside { gap: 8px }
}

@media (min-width: 1560px) and (min-height: 930px) {
  .game { max-width: 1500px }
  main { zoom: 1.18 }
}
