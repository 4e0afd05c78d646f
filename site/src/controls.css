button { pointer-events: auto }

.help h2 { outline: none }
.help p { margin: 0.7em 0 0; color: var(--ink) }
.primary { margin-bottom: 0.4rem }

.hint, .reading, .ending p { color: var(--soft-ink); font-style: italic }

.hint {
  margin: 0.25em 0;
  font-size: clamp(0.85rem, 2.5vmin, 1.25rem);
  line-height: 1.2;
  text-wrap: balance;
}

.notice {
  display: flex;
  align-items: center;
  width: fit-content;
  margin-inline: auto;
  padding-left: 0.6em;
  border: 1px solid var(--vermilion);
  border-radius: var(--radius);
  background: var(--paper);
  color: var(--ink);
  font-size: clamp(0.85rem, 2.1vmin, 1.1rem);
  line-height: 1.2;
  text-align: start;
}

.notice p { margin: 0.2em 0; color: inherit }
.notice button { flex: none }

/* A finger gets a larger button, which needn't make the notice taller. */
@media (pointer: coarse) {
  .notice button { margin-block: -6px }
}

.reading {
  position: absolute;
  margin: 0;
  font-size: clamp(0.8rem, 2.1vmin, 1.1rem);
  white-space: nowrap;
  text-shadow: 0 0 4px var(--paper), 0 0 8px var(--paper), 0 0 12px var(--paper);
}

/* A transform or a fade here would lift its clearing above the river. */
.ending {
  position: absolute;
  inset: 0 0 38%;
  display: grid;
  justify-items: center;
  width: fit-content;
  height: fit-content;
  margin: auto;
  gap: clamp(0.25rem, 1.2vmin, 0.6rem);
  text-align: center;
}

.ending > * { animation: appear 3s }

/* This clearing hides the streaks near the words, and lies under the last trunk and the logger. */
.ending.in-spate::before {
  content: "";
  position: absolute;
  inset: -3px;
  z-index: -1;
  grid-row: 1 / 3;
  background: var(--paper);
  box-shadow: 0 0 8px 8px var(--paper);
}

.ending h2 { margin: 0; font-size: clamp(1.5rem, 6.5vmin, 3.5rem); font-weight: 400 }
.ending p { margin: 0 0 0.5em }
.ending button { width: 10em; background: var(--paper); border: 1px solid var(--soft-ink) }

@keyframes appear {
  from { opacity: 0 }
}
