/* The foot of the wall is 167 units below the scene's middle. */
p { top: calc(50% + 172 * var(--unit)); }

/* Here it takes two lines, which would hide the canal, and there's room in the sky. */
@container (max-width: 16.5rem) {
  p { top: auto; bottom: calc(50% + 318 * var(--unit)); }
}
