header {
  grid-area: bar;
  z-index: 1;
  display: flex;
  flex-wrap: wrap;
  gap: 0.5rem 1rem;
  align-items: center;
  justify-content: space-between;
  padding: 0.6rem 1rem 0;
}

hgroup { display: flex; flex-wrap: wrap; gap: 0.2rem 1.25rem; align-items: baseline; }

/* The title is underlined in the four paints. */
h1 {
  margin: 0;
  padding-bottom: 0.4rem;
  background: linear-gradient(90deg, var(--red) 25%, var(--yellow) 0 50%, var(--green) 0 75%, var(--blue) 0)
    bottom / 100% 5px no-repeat;
  font-size: 1.5rem;
}

hgroup p { margin: 0; color: var(--ink); font-size: 1.05rem; }
.tools { display: flex; gap: 0.4rem; }
.tools button { width: 2.4rem; height: 2.4rem; font-size: 1.05rem; }

@media (max-width: 36rem), (max-height: 32rem) and (orientation: landscape) {
  header, hgroup { flex-direction: column; align-items: center; }
}
