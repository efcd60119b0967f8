.tricks { display: grid; grid-template-columns: repeat(2, minmax(0, 1fr)); gap: 10px }

.trick {
  position: relative;
  display: grid;
  place-content: center start;
  gap: 0;
  min-height: 44px;
  padding: 0 12px;
  border: 2px solid #4a9c96;
  border-radius: 14px;
  background: linear-gradient(165deg, #17504f, color-mix(in srgb, #17504f 45%, var(--night)));
  color: var(--bone);
  line-height: 1.2;
  text-align: start;
  touch-action: manipulation;
  transition: filter 0.12s;
}

.trick:hover:enabled { filter: brightness(1.15) }
.trick:disabled { opacity: 0.7; filter: saturate(0.3) }

strong { display: flex; align-items: center; gap: 6px; font: 700 1.05rem / 1.2 var(--font-heading) }
strong :global(svg) { width: 16px; height: 16px; color: var(--trick) }
.hint { color: var(--faint); font-size: 0.74rem }
.held { position: absolute; top: 50%; right: 12px; translate: 0 -50%; color: var(--trick); font-size: 1.3rem }

@media (max-width: 560px) {
  .tricks { gap: 6px }
  strong { font-size: 0.88rem }
}

@media (forced-colors: active) {
  strong :global(svg) { color: inherit }
}
