.trail { grid-column: 1 / -1; display: flex; align-items: center; gap: 6px 16px; padding: 8px 16px 8px 8px }
ol { flex: 1; display: grid; grid-auto-flow: column; grid-auto-columns: minmax(0, 1fr); gap: 4px; margin: 0; padding: 0; list-style: none }
li { display: flex; align-items: center; height: 40px; margin: 0; border-radius: 7px }

.past { background: var(--raised); animation: arrive 1s }
.spare { border: 1px dashed var(--rim) }
.needed { border: 1px solid #b9e37a80; background: repeating-linear-gradient(-45deg, #b9e37a38 0 4px, transparent 4px 9px) }

.clock { display: grid; min-width: 140px; line-height: 1.3; text-align: right }
.clock .note { color: var(--food) }

@keyframes arrive { from { background: #5b7f94 } }

@media (max-width: 560px) {
  .trail { flex-direction: column; align-items: stretch; padding: 8px }
  ol { flex: none; gap: 2px }
  li { height: 32px; border-radius: 4px }
  .clock { display: flex; justify-content: space-between }
}

@media (min-width: 961px) and (max-height: 770px) {
  .trail { padding-block: 4px }
}

@media (forced-colors: active) {
  .past { outline: 1px solid; outline-offset: -1px }
  .needed { forced-color-adjust: none; border-color: CanvasText; background: repeating-linear-gradient(-45deg, CanvasText 0 2px, Canvas 2px 9px) }
}
