.nest { display: flex; justify-content: center; gap: 2px }
.chick { position: relative }
svg { display: block; width: var(--chick-size, 32px); height: var(--chick-size, 32px) }
.chick > svg { filter: grayscale(1) brightness(0.5) }

.filling { position: absolute; inset: auto 0 0; overflow: hidden; transition: height 0.8s }
.filling svg { position: absolute; bottom: 0 }
.fed { animation: hop 0.25s 6 alternate ease-out }

@keyframes hop { to { transform: translateY(-15%) } }
