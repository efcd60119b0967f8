.meter { display: flex; flex-direction: column; justify-content: space-between; gap: 6px }
header { display: flex; justify-content: space-between; align-items: center }

.reading { display: flex; align-items: center; gap: 18px }
.reading svg { flex: none; width: 108px }
.arc { fill: none; stroke: var(--stage); stroke-width: 14; transition: stroke-dasharray 0.5s, stroke-dashoffset 0.5s }
.eye { transition: scale 0.5s }

ul { flex: 1; display: grid; gap: 6px; margin: 0; padding: 0; list-style: none }
.share { display: flex; justify-content: space-between; align-items: baseline; margin: 0; color: var(--stage) }
.share b { font-size: 1.15rem; font-variant-numeric: tabular-nums }

.instinct { display: grid; justify-items: center; gap: 10px; margin: auto; color: var(--faint); text-align: center }
.instinct :global(svg) { width: 36px; height: 36px }

@media (min-width: 961px) and (max-height: 770px) {
  .meter { padding-block: 8px }
  .reading svg { width: 78px }
  ul { gap: 0 }
  .note, .instinct :global(svg) { display: none }
}

@media (forced-colors: active) {
  .eye path { stroke: CanvasText; vector-effect: non-scaling-stroke }
  .share b { margin-left: auto }
}
