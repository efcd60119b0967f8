.scene {
  --zenith: #0b1433;
  --horizon: #2f6a80;
  position: relative;
  container-type: inline-size;
  display: grid;
  grid-template: 1fr auto / minmax(0, 1fr);
  overflow: hidden;
  scroll-margin: 2px;
  border-radius: 14px;
  background: var(--panel);
}

.night-rain { --zenith: #101a24; --horizon: #3c5a68; --starlight: 0.15 }
.night-fog { --zenith: #1c2938; --horizon: #7d949e; --starlight: 0.4 }
.night-midsummer { --zenith: #1d1c55; --horizon: #a5648c }
.night-comet { --zenith: #1a0b26; --horizon: #93403f }

hgroup { position: absolute; z-index: 1; display: block; padding: 12px 16px; text-shadow: 0 1px 6px var(--zenith), 0 0 3px var(--zenith) }
hgroup p { max-width: 17rem; color: #d3e0e8; font-size: 0.85rem; line-height: 1.35 }

/* This keeps clear of her signs, and can be read when the moon is behind it. */
hgroup .cravings {
  max-width: min(17rem, 33cqw);
  margin: 4px 0 0 -6px;
  padding: 2px 6px;
  border-radius: 8px;
  background: color-mix(in srgb, var(--zenith) 75%, transparent);
  color: var(--craved);
}

/* A short window crops the sky, so that the cards stay in view. A narrow one crops her back, but
   any taller than 53% of its width, the picture would lose her claws and her tail too. */
.scene > svg { display: block; width: 100%; min-height: min(100%, 53cqw); max-height: max(316px, 100dvh - 410px) }
.shaken > svg { animation: shake 0.12s 7 }

.thief { transition: translate 0.45s ease-in-out }
.ring { fill: none; stroke: #fff6dc; stroke-width: 2; opacity: 0; animation: spread 1s ease-out }

.caption { padding: 7px 14px; font: italic 1.08rem / 1.35 var(--font-heading); text-align: center }

@keyframes spread { from { opacity: 0.7; transform: scale(0.2) } }
@keyframes shake { 25% { transform: translate(-5px, 2px) scale(1.02) } 75% { transform: translate(5px, -2px) scale(1.02) } }

@media (max-width: 560px) {
  .scene { grid-template-rows: none }
  hgroup { position: static; padding: 8px 12px 2px; background: var(--zenith) }
  hgroup h2 { font-size: 1rem }
  hgroup p { max-width: none; font-size: 0.75rem }
  hgroup .cravings { max-width: none; margin: 1px 0 0; padding: 0 }
  .caption { display: grid; place-content: center; min-height: 3.4rem; font-size: 0.92rem; padding-block: 4px }
}

/* A phone on its side crops more of the sky, so that the top bar and the caption both fit. Any lower
   than 33% of its width, the picture would lose her snores. */
@media (max-width: 960px) and (max-height: 440px) {
  .scene > svg { min-height: 0; max-height: max(33cqw, 100dvh - 124px) }
}

@media (max-width: 560px) and (max-height: 440px) {
  .scene > svg { max-height: 33cqw }
}
