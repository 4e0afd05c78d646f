.score {
  display: flex;
  align-items: end;
  justify-content: center;
  gap: 0.45em;
  margin: 0;
  padding: 0;
  list-style: none;
  font-size: clamp(0.65rem, 1.9vmin, 1rem);
  font-style: italic;
  line-height: 1.2;
  text-align: start;
}

.score li { margin: 0; transition: color 0.6s }
.score .knocking { color: var(--vermilion); transition: none }

/* This line is as long as the note. */
.score li::after {
  content: "";
  display: block;
  height: 2px;
  background: linear-gradient(90deg, currentColor, transparent);
}
