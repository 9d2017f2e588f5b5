/* The height is fixed, so that the wall doesn't move when the words change during a drag. */
p {
  grid-area: hint;
  display: grid;
  align-items: center;
  height: 1.5rem;
  margin: 0;
  color: var(--paper);
  line-height: 1.25;
  text-align: center;
}

@media (max-width: 54rem), (max-height: 32rem) {
  p { height: 3.75em; font-size: 0.8rem; }
}

/* In an upright, narrow window, Throw and Call it off stand at either end of it. */
@media (max-width: 54rem) {
  .between-buttons { margin-inline: 5.5rem; }
}

@media (max-height: 32rem) and (orientation: landscape), (max-height: 29.5rem) {
  .between-buttons { margin-inline: 0; }
}

/* Beside the wall, it can take as many lines as a narrow column needs. */
@media (max-width: 29.5rem) and (max-height: 29.5rem) {
  p { height: auto; font-size: 0.7rem; }
}
