/* It's on the canal, under the forecast's place. */
#bad-link { top: calc(50% + var(--below-wall) + 1.8em); color: var(--alarm); }
