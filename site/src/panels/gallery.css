ol {
  display: grid;
  grid-template-columns: repeat(auto-fill, minmax(min(11rem, 45%), 1fr));
  gap: 0.4rem;
  margin: 0;
  padding: 0;
  list-style: none;
}

li { margin: 0; }

li button {
  display: grid;
  gap: 0.15rem;
  align-content: start;
  width: 100%;
  height: 100%;
  padding: 0.5rem;
  border-radius: var(--radius);
  text-align: start;
}

li button:hover, li button[aria-current="true"] { background: #f3e6cd; }

svg { width: 100%; height: auto; margin-bottom: 0.2rem; border: 2px solid var(--ink); border-radius: 6px; }
path { fill: var(--paint, #ece2d0); stroke: var(--ink); stroke-width: 7; stroke-linejoin: round; }

@media (max-width: 30rem) {
  ol { margin-inline: -0.75rem; }
  li button { padding: 0.35rem; font-size: 0.78rem; }
  li small { font-size: 0.7rem; }
}
