.burst {
  fill: var(--paint);
  transform-box: fill-box;
  transform-origin: center;
  animation: burst 0.22s cubic-bezier(0.2, 1.2, 0.5, 1);
}

.drip {
  fill: none;
  stroke: var(--paint);
  stroke-linecap: round;
  stroke-dasharray: 1 2;
  animation: run-down 0.9s ease-out;
}

@keyframes burst { from { scale: 0.3; } }
@keyframes run-down { from { stroke-dashoffset: 1; } }
