.scavenger, .torso { transition: transform 0.3s }
.leaving { transform: scaleX(-1) }
.crouching { transform: translateY(9px) scaleY(0.88) }
.legs { fill: none; stroke: #d98a45; stroke-width: 3; stroke-linecap: round; stroke-linejoin: round }
