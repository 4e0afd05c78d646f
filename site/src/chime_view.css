.chime ellipse {
  fill: none;
  stroke: var(--ink);
  animation: spread 1.8s cubic-bezier(0.1, 0.7, 0.3, 1) forwards;
}

.chime text {
  fill: var(--vermilion);
  stroke: var(--paper);
  stroke-width: 5;
  stroke-linejoin: round;
  paint-order: stroke;
  font-size: 21px;
  font-style: italic;
  text-anchor: middle;
  animation: rise 1.8s ease-out forwards;
}

@keyframes spread {
  from { scale: 0.1; opacity: 0.7 }
  to { opacity: 0 }
}

@keyframes rise {
  45% { opacity: 1 }
  to { translate: 0 -20px; opacity: 0 }
}

@media (prefers-reduced-motion: reduce) {
  .chime ellipse { display: none }
  .chime text { animation: none }
}
