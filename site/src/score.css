.score {
  --wash: color-mix(in srgb, var(--ink) 12%, var(--paper));

  display: flex;
  align-items: end;
  justify-content: center;
  gap: 0.45em;
  margin: 0;
  padding: 0;
  list-style: none;
  font-size: clamp(0.65rem, 1.9vmin, 1rem);
  font-style: italic;
  line-height: 1.2;
  text-align: start;
}

.score li { margin: 0; transition: color 0.6s }
.score .knocking { color: var(--vermilion); transition: none }

.score button {
  display: block;
  width: 100%;
  min-width: 0;
  min-height: 0;
  padding: 0;
  border: 0;
  border-radius: var(--radius);
  color: inherit;
  font: inherit;
  text-align: inherit;
  cursor: pointer;
  pointer-events: auto;
  transition: none;
  touch-action: manipulation;
  user-select: none;
  -webkit-user-select: none;
}

.score button:focus-visible { background: var(--wash); outline-offset: 0 }

@media (hover: hover) {
  .score button:hover { background: var(--wash); box-shadow: 0 0 0 0.2em var(--wash) }
}

/* This line is as long as the note. */
.score button::after {
  content: "";
  display: block;
  height: 2px;
  background: linear-gradient(90deg, currentColor, transparent);
}

/* A note is too small to hold the ring of focus, so its ground reaches out to take it. */
@media (forced-colors: active) {
  .score li { outline: 3px solid Canvas }
  .score button { position: relative }
  .score button::after { background: CanvasText }
}
