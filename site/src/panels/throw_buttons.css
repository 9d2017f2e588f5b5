/* They take no room of their own, so nothing moves as they come and go. They stand far apart, at the
   foot of the scene, and a finger can reach the canal between them. */
div {
  grid-area: scene;
  z-index: 1;
  display: flex;
  justify-content: space-between;
  place-self: end center;
  width: min(100%, 64rem);
  padding: 0 0.5rem 0.4rem;
  pointer-events: none;
}

button { width: 5.25rem; height: 2.75rem; padding: 0; font-size: 0.85rem; pointer-events: auto; }
button.throw { border-color: var(--paper); background: var(--paint); color: var(--on-paint); font-size: 1.05rem; font-weight: bold; }
