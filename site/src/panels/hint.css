/* The height is fixed, so that the wall doesn't move when the words change during a drag. */
p {
  grid-area: hint;
  display: grid;
  align-items: center;
  height: 1.5rem;
  margin: 0;
  color: var(--paper);
  line-height: 1.25;
  text-align: center;
}
