.verdict {
  grid-area: tray;
  z-index: 1;
  display: flex;
  flex-wrap: wrap;
  gap: 0.5rem 1.5rem;
  align-items: center;
  justify-content: center;
  place-self: center;
  margin: 0 0.75rem 0.6rem;
  padding: 0.75rem 1.25rem;
  animation: rise 0.4s ease-out;
}

.verdict :global(.stars) { font-size: 2.1rem; }
h2 { margin: 0; font-family: var(--font-heading); font-size: 1.4rem; }
hgroup p { margin: 0; }

@keyframes rise { from { opacity: 0; } }

@media (max-width: 36rem), (max-height: 32rem) {
  .verdict { flex-direction: column; padding-inline: 0.75rem; text-align: center; }
  .row { justify-content: center; }
}

/* The column beside the wall is narrow. */
@media (max-width: 29.5rem) and (max-height: 29.5rem) {
  .verdict { place-self: start stretch; margin: 0.25rem; padding: 0.25rem; font-size: 0.7rem; }
  .verdict :global(.stars) { font-size: 1.3rem; }
  h2 { font-size: 0.8rem; }
  hgroup p { font-size: inherit; }
  .row { flex-direction: column; align-items: stretch; align-self: stretch; }
  button { height: auto; padding-inline: 0.25rem; font-size: inherit; white-space: normal; }
}
