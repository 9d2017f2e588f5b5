div { display: flex; gap: 0.6em; color: var(--muted-foreground); font-size: 0.9em; white-space: nowrap; }
span { display: flex; gap: 0.15em; align-items: center; color: var(--ink); }
svg { width: 1.3em; height: 1.3em; }

@media (max-width: 30rem) {
  div { gap: 0.2em; font-size: 0.85em; }
  div:has(span:nth-of-type(4)) { font-size: 0.7em; }
}

@media (max-width: 29.5rem) and (max-height: 29.5rem) {
  div { flex-wrap: wrap; white-space: normal; }
}
