.review { --guess-height: 96px; --truth-height: 88px; grid-column: 1 / -1; animation: appear 0.7s }
header { display: flex; flex-wrap: wrap; justify-content: space-between; align-items: baseline; gap: 2px 20px; margin-bottom: 8px }
.detail { color: var(--bone) }

.chart { display: grid; grid-template-columns: 150px minmax(0, 1fr); gap: 10px }
.labels, .turn { display: grid; grid-template: 56px var(--guess-height) var(--truth-height) / minmax(0, 1fr); gap: 8px; align-items: center }
.labels small { display: block; color: var(--faint); font-weight: 400 }
.truth-labels { display: flex; justify-content: space-between; align-items: center }

.lanes { display: grid; grid-template-rows: repeat(4, minmax(0, 1fr)); place-items: center; height: var(--truth-height) }
.lane { justify-self: end; color: var(--stage); font-size: 0.78rem; white-space: nowrap }

.turns { position: relative; display: grid; grid-auto-flow: column; grid-auto-columns: minmax(0, 1fr) }
.turn { position: relative; min-width: 0; padding: 0 2px; border-radius: 8px; background: none; color: inherit }
.turn.shown { background: #ffffff14 }
.seen { display: grid; grid-template-columns: minmax(0, 1fr); justify-items: center; gap: 3px; padding-top: 4px }
.seen > :global(svg) { width: 22px; max-width: 100%; height: 22px; color: #6f8b9b }

.guess { width: 100%; height: 100%; border-radius: 5px }
.bar { fill: var(--stage) }

.line { position: absolute; bottom: 0; width: 100%; height: var(--truth-height) }
.line * { vector-effect: non-scaling-stroke }
line { stroke: var(--raised) }
polyline { fill: none; stroke: var(--faint); stroke-width: 2 }

.truth { width: 60%; max-width: 44px; height: 13px; border-radius: 7px; background: var(--stage) }
.truth.awake { grid-row: 1 }
.truth.nearly_awake { grid-row: 2 }
.truth.dreaming { grid-row: 3 }
.truth.deep { grid-row: 4 }

@keyframes appear { from { opacity: 0 } }

/* The sentence keeps one height, so that the chart doesn't move under the pointer. */
@media (max-width: 1200px) {
  .detail { flex-basis: 100%; min-height: 2.7em }
}

@media (max-width: 560px) {
  .review { padding-inline: 8px }
  .detail { min-height: 4.1em }
  .chart { grid-template-columns: 82px minmax(0, 1fr); gap: 4px; font-size: 0.75rem }
  .labels small { display: none }
  .truth-labels b { writing-mode: vertical-rl; rotate: 180deg; line-height: 1 }
  .lane { font-size: 0.64rem }
  .turn { padding-inline: 1px }
}

@media (min-width: 961px) and (max-height: 770px) {
  .review { --guess-height: 68px; --truth-height: 68px; padding-block: 8px }
}

@media (forced-colors: active) {
  .turn { border: 0 }
  .turn.shown { outline: 1px solid Highlight; outline-offset: -1px }
  .turn:focus-visible { outline-width: 3px }
  .seen > :global(svg) { color: inherit }
  .guess { outline: 1px solid CanvasText; outline-offset: -1px }
  polyline { stroke: CanvasText }
  line { stroke: GrayText; stroke-dasharray: 1 3 }
  .truth { background: CanvasText }
}

@media (forced-colors: active) and (max-width: 560px) {
  .truth-labels b { align-self: end }
}
