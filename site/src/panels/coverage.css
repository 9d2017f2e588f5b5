/* The tally's panel has room for two lines of this. */
div { display: flex; flex-wrap: wrap; gap: 0 0.6em; color: var(--muted-foreground); font-size: 0.9em; line-height: 1.3; }
span { display: flex; gap: 0.15em; align-items: center; color: var(--ink); }
svg { flex: none; width: 1.3em; height: 1.3em; }

@media (max-width: 30rem) {
  div { column-gap: 0.2em; font-size: min(0.9em, 3.2vw); }
}
