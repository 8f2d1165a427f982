.layer { position: absolute; inset: 0; width: 100%; height: 100%; overflow: visible; pointer-events: none; will-change: opacity }

/* This is in front of the marks too, since the mill that's about to be placed has sails. */
.foremost { z-index: 1 }

.figure, .stump, .number { transition: translate 0.9s ease-in-out; animation: rise 0.5s cubic-bezier(0.3, 1.5, 0.6, 1) }

/* Only the roof of a flooded cottage shows. */
.awash { clip-path: inset(0 0 46% 0); translate: 0 6px }

@keyframes rise { from { scale: 0.6 0 } }
