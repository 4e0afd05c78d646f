/* It rises as far as it must to stay above the jam. style.css works out where that is. */
header {
  --top-margin: clamp(0.5rem, 2.4vmin, 1.5rem);
  --side-margin: clamp(0.75rem, 3.6vmin, 2rem);

  position: absolute;
  inset: 0 0 auto;
  display: flex;
  align-items: start;
  justify-content: space-between;
  padding-top: clamp(0px, var(--above-wide-jam) - var(--control-height), var(--top-margin));
  padding-inline: var(--side-margin);
  pointer-events: none;
}

header > :first-child {
  min-width: 0;
  min-height: var(--control-height);
  align-content: center;
}

h1 {
  position: relative;
  margin: 0;
  font-size: clamp(1.1rem, 3.6vmin, 2rem);
  font-weight: 400;
  letter-spacing: 0.02em;
  white-space: nowrap;
}

/* The toolbar fills from its right end, so that no button moves when Mute appears, even if it
   wraps. */
.tools { position: relative; display: flex; flex-direction: row-reverse }
.tools > button { border-radius: 50% }
.tools > button:nth-last-of-type(2) { order: 1 }
.tools > button:nth-last-of-type(3) { order: 2 }
.tools > button:nth-last-of-type(4) { order: 3 }
.tools > button:nth-last-of-type(5) { order: 4 }
.tools, .tools > button { pointer-events: auto }

/* This clearing hides the scenery behind the buttons, and lies under the trunks. */
.tools::before {
  content: "";
  position: absolute;
  inset: 0;
  z-index: -1;
  background: var(--paper);
  box-shadow: 0 0 18px 14px var(--paper);
}

/* A low, wide window has no room above the jam, so the toolbar wraps to fit beside it. */
@media (min-aspect-ratio: 4 / 3) and (max-height: 44em) {
  .tools { flex-wrap: wrap; max-width: calc(var(--beside-wide-jam) - var(--side-margin)) }

  /* The header needn't rise there, unless one column of buttons could reach the hint. */
  @media (min-aspect-ratio: 8 / 5) {
    header { padding-top: var(--top-margin) }
  }
}

@media (max-width: 26rem) {
  .tools > button { width: 10vw; min-width: 0 }
}

/* In a high-contrast theme the clearing stays paper, and each button has a ground of its own. */
@media (forced-colors: active) {
  .tools::before { forced-color-adjust: none }
  .tools > button { background-color: Canvas }
}
