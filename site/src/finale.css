.finale { --chick-size: min(76px, 14vw); display: grid; grid-template-columns: minmax(0, 1fr); gap: 12px; padding-top: 10px }
h2 { font-size: 1.8rem; text-align: center }
.score { color: var(--food); font-size: 1.05rem; text-align: center }
.finale :global(.compact td) { padding-block: 5px; font-size: 0.92rem }
footer { display: flex; justify-content: end; gap: 8px }
