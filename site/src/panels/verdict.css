.verdict {
  grid-area: tray;
  z-index: 1;
  display: flex;
  flex-wrap: wrap;
  gap: 0.5rem 1.5rem;
  align-items: center;
  justify-content: center;
  place-self: center;
  margin: 0 0.75rem 0.6rem;
  padding: 0.75rem 1.25rem;
  animation: rise 0.4s ease-out;
}

.verdict :global(.stars) { font-size: 2.1rem; }
h2 { margin: 0; font-family: var(--font-heading); font-size: 1.4rem; }
hgroup p { margin: 0; }

@keyframes rise { from { opacity: 0; } }

@media (max-width: 36rem), (max-height: 32rem) {
  .verdict { flex-direction: column; padding-inline: 0.75rem; text-align: center; }
  .row { justify-content: center; }
}
