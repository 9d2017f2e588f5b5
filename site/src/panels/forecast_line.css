p { top: calc(50% + var(--below-wall)); }

/* Here it takes two lines, which would hide the canal, and there's room in the sky. */
@container (max-width: 16.5rem) {
  p { top: auto; bottom: calc(50% + var(--above-wall)); }
}
