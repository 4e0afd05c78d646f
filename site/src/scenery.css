/* This keeps the browser from painting it again when a trunk moves. An SVG filter in it would
   still be run for every frame, which is far too slow without a GPU. */
.scenery { will-change: transform }

/* The toolbar's and the ending's clearings go between this and the river. */
.scenery { z-index: -2 }

.mist {
  position: absolute;
  inset: 0 -20%;
  background:
    radial-gradient(24% 6% at 24% 19%, var(--paper), transparent),
    radial-gradient(26% 5% at 66% 12%, var(--paper), transparent),
    radial-gradient(18% 9% at 84% 44%, var(--paper), transparent),
    radial-gradient(18% 9% at 14% 47%, var(--paper), transparent);
  opacity: 0.85;
  animation: drift 26s ease-in-out infinite alternate;
}

@keyframes drift {
  from { translate: -5% 0 }
  to { translate: 5% 0 }
}

@media (prefers-reduced-motion: reduce) {
  .mist { animation: none }
}
