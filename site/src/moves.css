.moves { display: grid; grid-template-columns: repeat(4, minmax(0, 1fr)); gap: 14px; padding-bottom: 6px }

.move {
  display: flex;
  flex-direction: column;
  align-items: stretch;
  justify-content: space-between;
  gap: 6px;
  padding: 10px 12px;
  border: 2px solid var(--trim);
  border-radius: 14px;
  background: linear-gradient(165deg, var(--face), color-mix(in srgb, var(--face) 45%, var(--night)));
  color: var(--bone);
  text-align: center;
  white-space: normal;
  touch-action: manipulation;
  transition: translate 0.12s, filter 0.12s;
}

.move:hover:enabled { translate: 0 -3px; filter: brightness(1.15) }
.move:active:enabled { translate: 0 1px }

/* A button that has moved still takes the pointer where it was, or a click on its edge would miss. */
.move:hover:enabled::after { content: ""; position: absolute; z-index: -1; inset: -2px -2px -5px }
.move:active:enabled::after { content: ""; position: absolute; z-index: -1; inset: -6px -2px -2px }

.move:disabled { opacity: 0.7; filter: saturate(0.3) }
.move strong { font: 700 1.15rem var(--font-heading) }

/* The shadows are the edges of the cards underneath. */
.pile { box-shadow: 0 3px 0 var(--night), 0 6px 0 -1px var(--trim) }
.pile-ferns { --face: #1f5543; --trim: #4b9474 }
.pile-carcass { --face: #614522; --trim: #b08a4c }
.pile-jaws { --face: #6c2a2c; --trim: #c46455 }
.still { --face: #1d3550; --trim: #476c94 }

.contents { display: grid; grid-template-columns: repeat(3, minmax(0, 32px)); justify-content: center; gap: 3px 6px }
.contents :global(.scrap) { display: block; width: 100%; height: auto }
.contents :global(.dots) { justify-content: center }
.taken { filter: brightness(0); opacity: 0.3 }
.craved { position: relative; border-radius: 6px; background: #ffd23e30; box-shadow: 0 0 0 1.5px var(--craved) }
.craved :global(.craving-star) { position: absolute; top: -6px; right: -6px }
.emblem { align-self: center; width: 42px; height: 42px; color: #9cc3ee; stroke-width: 1.5 }

.about { display: grid; gap: 1px }
.figure { display: flex; justify-content: space-between; font-size: 0.88rem }

@media (max-width: 1120px) {
  .moves { gap: 8px }
  .move { padding-inline: 8px }
  .move strong { font-size: 1.05rem }
}

@media (max-width: 560px) {
  .moves { gap: 6px }
  .move { padding: 8px 5px }
  .move strong { font-size: 0.88rem }
  .figure, .note { font-size: 0.72rem }
}

@media (min-width: 961px) and (max-height: 770px) {
  .move { gap: 2px; padding-block: 6px }
  .contents { grid-template-columns: repeat(3, minmax(0, 28px)) }
}

/* A taken card's shadow would pass for a card that's left, so it leaves a gap. */
@media (forced-colors: active) {
  .taken { visibility: hidden }
  .emblem { color: inherit }
}
