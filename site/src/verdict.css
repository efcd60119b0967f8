.verdict { display: flex; flex-direction: column; justify-content: space-between; gap: 10px; padding: 16px 20px }
.result, footer { display: grid; gap: 8px }
footer b { color: var(--bone) }
.cravings { color: var(--craved) }
h2 { font-size: 1.7rem }

.gain, .loss { font: 700 2.6rem / 1.1 var(--font-heading); transform-origin: left; animation: pop 0.5s cubic-bezier(0.3, 1.6, 0.6, 1) }
.gain { color: var(--food) }
.loss { color: var(--awake) }
.earnings { color: var(--trick) }

.onward { min-height: 46px; background: var(--bone); color: var(--ink); font: 700 1.1rem var(--font-heading) }

@keyframes pop { from { transform: scale(0.4) } }

@media (min-width: 961px) and (max-height: 770px) {
  .verdict { gap: 6px; padding-block: 10px; font-size: 0.82rem }
  .result, footer { gap: 4px }
  h2 { font-size: 1.4rem }
  .gain, .loss { font-size: 1.8rem }
}

/* On a phone, this has to leave room for the chart to show below it. */
@media (max-width: 560px) {
  .verdict { gap: 6px; padding: 10px 12px; font-size: 0.82rem }
  .result { display: flex; flex-wrap: wrap; justify-content: space-between; align-items: baseline; gap: 2px 12px }
  h2, .gain, .loss { font-size: 1.25rem }
}
