.help { width: 52rem; max-width: calc(100vw - 20px) }
header { display: flex; justify-content: space-between; align-items: center; margin-bottom: 12px }
h2 { font-size: 1.6rem }
b { color: var(--food) }

.halves { display: grid; grid-template-columns: repeat(auto-fit, minmax(min(19rem, 100%), 1fr)); gap: 20px 36px }
.halves > div { display: grid; grid-template-columns: minmax(0, 1fr); align-content: start; gap: 12px }
.halves > div:first-child { gap: 18px; font-size: 1rem }

.extras { margin-top: 20px; padding-top: 16px; border-top: 1px solid var(--rim) }
.halves.extras > div { gap: 12px; font-size: 1rem }
.older { color: var(--craved) }

.legend { display: grid; grid-template-columns: auto minmax(0, 1fr); align-items: center; gap: 6px 12px; margin: 0 }
.legend dt { margin: 0; color: var(--bone); text-align: center }
.legend dd { margin: 0 }
