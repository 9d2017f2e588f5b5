/* It's on the canal, under the forecast's place. */
#bad-link { top: calc(50% + var(--below-wall) + 1.8em); color: var(--alarm); }

/* In a short window, Throw and Call it off may be there, so it's in the sky. */
@media (max-height: 32rem) and (orientation: landscape), (max-height: 29.5rem) {
  #bad-link {
    top: max(0px, 50% - var(--above-wall) - 1.75em);
    padding-block: 0;
    border-width: 1px;
    line-height: 1.1;
  }
}

/* Here the forecast has the sky. */
@container (max-width: 16.5rem) {
  #bad-link { top: calc(50% + var(--below-wall)); }
}
