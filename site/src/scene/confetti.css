rect {
  fill: var(--paint);
  stroke: white;
  stroke-width: 1.5;
  opacity: 0;
  transform-box: fill-box;
  transform-origin: center;
  animation: flutter ease-in;
}

@keyframes flutter {
  10%, 90% { opacity: 1; }
  100% { translate: 50px 700px; rotate: 800deg; }
}
