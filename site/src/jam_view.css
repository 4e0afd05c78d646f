.trunk { transition: opacity 1.2s ease-in-out }

.letter circle { fill: var(--paper); opacity: 0.92 }

.letter text {
  fill: var(--vermilion);
  font-size: 13px;
  font-weight: 700;
  text-anchor: middle;
  dominant-baseline: central;
}

.snag { opacity: 0; transition: opacity 1.5s }
.snag.bearing { opacity: 1 }

@media (prefers-reduced-motion: no-preference) {
  .ringing { animation: shiver 0.7s linear }
}

@keyframes shiver {
  6% { translate: 0 3.5px }
  17% { translate: 0 -2.8px }
  28% { translate: 0 2.1px }
  39% { translate: 0 -1.5px }
  50% { translate: 0 1px }
  62% { translate: 0 -0.6px }
  76% { translate: 0 0.3px }
}
