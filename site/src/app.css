.game { max-width: 1280px; margin: auto; padding: 0 16px 16px }

main { display: grid; grid-template-columns: minmax(0, 1fr) 330px; gap: 12px; padding: 0; outline: none }
aside { display: grid; grid-template: 1fr auto / minmax(0, 1fr); gap: 10px }
.tabletop { grid-column: 1 / -1; display: grid; grid-template-columns: 1fr 1fr; gap: 14px }

@media (max-width: 960px) {
  .game { padding-inline: 8px }
  main, .tabletop { grid-template-columns: minmax(0, 1fr); gap: 10px }
}
