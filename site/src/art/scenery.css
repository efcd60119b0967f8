.zenith { stop-color: var(--zenith) }
.horizon { stop-color: var(--horizon) }
.heavens { opacity: var(--starlight, 1) }
.star { fill: #dfeeff }
.star:nth-child(5n) { animation: twinkle 2.3s infinite alternate }
.moon { transition: translate 0.9s }
.dawn { transition: opacity 0.9s }

.far { fill: color-mix(in srgb, var(--horizon) 24%, #0e1a34) }
.near { fill: color-mix(in srgb, var(--horizon) 16%, #0f2a33) }
.lava { fill: #ff8a4c; opacity: 0.75 }

.conifer, .tufts, .ribs { fill: none; stroke-linecap: round }
.conifer { stroke: #091820; stroke-width: 6 }
.tufts { stroke: #3f7a63; stroke-width: 2 }
.ribs { stroke: #d9d0b8; stroke-width: 5.5 }

@keyframes twinkle { to { opacity: 0.2 } }
