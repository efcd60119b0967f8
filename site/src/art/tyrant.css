.hide { fill: url(#scales) }
.dark-hide { fill: #55272d }
.limb { fill: #ad5b42 }
.outlined { stroke: #55272d; stroke-width: 2 }
.belly { fill: #bb8a68 }
.ivory { fill: #f3e9d2 }
.mouth { fill: #3a0d18; opacity: 0 }
.nostril { fill: #2b1215; transform-origin: 462px 278px }

.moonlight, .crease, .freckles, .shut-eye, .marks { fill: none; stroke-linecap: round; stroke-linejoin: round }
.moonlight { stroke: #f2b98d; stroke-width: 3; opacity: 0.55 }
.crease { stroke: #4a2026; stroke-width: 2.5 }
.freckles { stroke: #7c3c35; stroke-width: 4 }
.shut-eye { stroke: #2b1215; stroke-width: 4 }
.marks { stroke: #fff6dc; stroke-width: 4 }
.spit { fill: #bdeaf5; stroke: none; opacity: 0.85 }
.open-eye { transform: scaleY(0); transform-origin: 584px 263px }

/* Her breathing never changes pace, so it gives nothing away. */
.body { transform-origin: 760px 366px; animation: breathe 2.6s ease-in-out infinite alternate }
.tail-tip { transform-origin: 762px 393px }
.arm { transform-origin: 727px 296px }
.head, .skull, .jaw { transform-origin: 644px 316px; transition: transform 0.35s cubic-bezier(0.3, 1.5, 0.6, 1) }

[data-sign="snore"] .skull { animation: rattle 2.6s ease-in-out infinite }
[data-sign="tail"] .tail-tip { animation: twitch 1.8s infinite }
[data-sign="claws"] .arm { animation: twitch 1.2s infinite; --twitch: 28deg }
[data-sign="snort"] .nostril { animation: flare 0.9s infinite alternate }
[data-sign="eyelid"] .open-eye { transform: scaleY(0.6); animation: flicker 1.8s infinite }

.drift { animation: drift 1.3s ease-in-out infinite alternate; --toward: 10px, -16px }
.puff { animation: drift 0.9s ease-out infinite alternate; --toward: -20px, 0 }
.flash { animation: flash 0.9s infinite alternate }
.drip { transform-origin: 597px 320px; animation: drip 1.6s ease-in-out infinite alternate }

.roaring .head { transform: translate(14px, -72px) rotate(4deg) }
.roaring .skull { transform: rotate(19deg) }
.roaring .jaw { transform: rotate(-19deg) }
.roaring .mouth { opacity: 1 }
.roaring .open-eye { transform: scale(1.15) }
.roaring .shut-eye { opacity: 0 }

@keyframes breathe { to { transform: scaleY(1.03) } }
@keyframes rattle { 40% { transform: rotate(1.6deg) } }
@keyframes twitch { 10%, 34% { transform: rotate(var(--twitch, 11deg)) } 22%, 50% { transform: none } }
@keyframes flare { to { transform: scale(1.6) } }
@keyframes flicker { 0%, 70% { transform: scaleY(0.1) } 12%, 60%, 80% { transform: scaleY(0.65) } }
@keyframes drift { to { opacity: 0.55; transform: translate(var(--toward)) } }
@keyframes flash { to { opacity: 0.4 } }
@keyframes drip { from { transform: scaleY(0.6) } }
