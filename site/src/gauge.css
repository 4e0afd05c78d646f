/* It stands to the left of the eddy, below any jam and above the notice. style.css works out
   where the jam is. At its tallest it has room for its name, and four buttons that fit a finger. */
.gauge {
  --gauge-top: var(--below-wide-jam);
  --tallest: 12.25rem;
  --below-header: 3.9rem;
  --notice-room: 7.1rem;

  position: absolute;
  top: var(--gauge-top);
  left: clamp(2px, 8vw - 27px, 1.8rem);
  display: flex;
  flex-direction: column;
  width: clamp(3.2rem, 10vmin, 5rem);
  height: min(var(--tallest), 100% - var(--gauge-top) - var(--notice-room));
  font-size: clamp(0.7rem, 2.1vmin, 1rem);
  font-style: italic;
  line-height: 1.15;
  text-align: center;
  user-select: none;
  -webkit-user-select: none;
}

.gauge p {
  margin: 0;
  color: var(--soft-ink);
  text-shadow: 0 0 4px var(--paper), 0 0 8px var(--paper), 0 0 12px var(--paper);
}

.gauge button {
  flex: 1;
  min-width: 0;
  min-height: 0;
  padding: 0;
  border: 1px solid color-mix(in srgb, var(--ink) 30%, var(--paper));
  border-radius: 0;
  background: var(--paper);
  color: var(--ink);
  font: inherit;
  text-align: center;
  touch-action: manipulation;
}

.gauge button + button { margin-top: -1px }
.gauge button:focus-visible { z-index: 1 }
.gauge .underwater { background: color-mix(in srgb, var(--ink) 12%, var(--paper)) }
.gauge [aria-pressed="true"] { background: var(--soft-ink); color: var(--paper) }

@media (forced-colors: active) {
  .gauge [aria-pressed="true"] { text-decoration: underline; outline-color: currentColor }
}

/* This is where `for_window` in stage.stet picks the tall stage. */
@media (aspect-ratio < 4 / 5) {
  .gauge { --gauge-top: var(--below-tall-jam) }
}

/* A low, wide window has more room beside the jam than below it. */
@media (min-aspect-ratio: 3 / 2) and (max-height: 48em) {
  .gauge {
    --gauge-top: max(var(--below-header), 50% - 7.5rem);

    left: 0.75rem;
    height: min(var(--tallest), 100% - 10.5rem);
  }
}

/* A slim one has none beside the eddy, so the gauge lies above the jam, and rises to the right.
   20 / 37 is a choice, and follows from nothing in the stage. It falls between a phone of 9 by 16,
   where the gauge just fits beside the eddy, and one of 9 by 18, where it doesn't. */
@media (max-aspect-ratio: 20 / 37) {
  .gauge {
    --gauge-top: var(--below-header);

    left: 50%;
    flex-direction: row-reverse;
    width: 18rem;
    height: clamp(1.75rem, var(--above-tall-jam) - var(--gauge-top), 2.75rem);
    translate: -50% 0;
  }

  .gauge p { order: 1; align-self: center; margin-right: 0.6em }
  .gauge button + button { margin: 0 -1px 0 0 }
}
