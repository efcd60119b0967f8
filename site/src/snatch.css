.chooser { width: 42rem; max-width: calc(100vw - 20px) }
header { display: flex; justify-content: space-between; align-items: center; gap: 12px }
h2 { font-size: 1.6rem }
h3 { margin: 12px 0 6px; font: 700 1.05rem var(--font-heading) }

.offers { display: grid; grid-template-columns: repeat(6, minmax(0, 1fr)); gap: 8px }
.early { pointer-events: none }

.offer {
  padding: 8px 4px 6px;
  font-size: 0.75rem;
  line-height: 1.3;
  touch-action: manipulation;
  transition: translate 0.12s;
}

.offer:hover { translate: 0 -3px }
.offer:hover::after { content: ""; position: absolute; z-index: -1; inset: 0 0 -4px }
.offer :global(.scrap) { width: 36px; height: 36px }
.about { display: grid; justify-self: stretch; text-align: center }
.noise { --faint: var(--ink); display: flex; justify-content: center; align-items: center; gap: 5px }

@media (max-width: 660px) {
  .chooser { padding: 12px }
  h2 { font-size: 1.3rem }
  .offers { grid-template-columns: repeat(3, minmax(0, 1fr)); gap: 6px }
  .offer :global(.scrap) { width: 26px; height: 26px }
}
