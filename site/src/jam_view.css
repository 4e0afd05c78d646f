.trunk { transition: opacity 1.2s ease-in-out }

.letter circle { fill: var(--paper); opacity: 0.92 }

.letter text {
  fill: var(--vermilion);
  font-size: 13px;
  font-weight: 700;
  text-anchor: middle;
  dominant-baseline: central;
}

/* A phone has no keys to name. */
@media (hover: none) {
  .letter { display: none }
}

.snag { opacity: 0; transition: opacity 1.5s }
.snag.bearing { opacity: 1 }
