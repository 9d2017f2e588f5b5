/* This has the scene's own box, and lets every press through to it. */
div { grid-area: scene; position: relative; container-type: size; pointer-events: none; }

/* The camera shows 892 by 718 units, and the foot of the wall is 167 below their middle. */
p {
  --unit: min(100cqw / 892, 100cqh / 718);
  position: absolute;
  inset: calc(50% + 172 * var(--unit)) 0.25rem auto;
  width: fit-content;
  margin: 0 auto;
  padding: 0.05em 0.6em;
  border: 2px solid var(--ink);
  border-radius: 0.8em;
  background: var(--paper);
  font-size: clamp(min(0.75rem, 3.8cqw), 18 * var(--unit), 1.1rem);
  line-height: 1.25;
  text-align: center;
  text-wrap: balance;
}

/* Here it takes two lines, which would hide the canal, and there's room in the sky. */
@container (max-width: 16.5rem) {
  p { top: auto; bottom: calc(50% + 318 * var(--unit)); font-size: 0.7rem; }
}

@media (max-height: 32rem) and (orientation: landscape), (max-height: 29.5rem) {
  div { position: sticky; top: 0; height: 100dvh; }
}
