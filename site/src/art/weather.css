.rain { opacity: 0.45; animation: fall 0.35s linear infinite }
.mist { stop-color: var(--horizon) }
.fog { opacity: 0.4; animation: waft 9s ease-in-out infinite alternate }
.fog:nth-child(even) { animation-direction: alternate-reverse }
.firefly { fill: #f4ff9a; stroke: #e3ff5c40; stroke-width: 8; animation: waft 5s ease-in-out infinite alternate, glow 1.4s infinite alternate }

.veil { opacity: 0; transition: opacity 0.5s }
.veil.drawn { opacity: 0.88 }

@keyframes fall { to { transform: translateY(140px) } }
@keyframes waft { to { transform: translate(60px, -12px) } }
@keyframes glow { to { opacity: 0.15 } }
