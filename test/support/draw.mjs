// Random choices that are the same on every run.
export function drawFrom(seed) {
  let state = seed;
  const share = () => (state = (Math.imul(state, 1664525) + 1013904223) >>> 0) / 2 ** 32;
  return {
    between: (low, high) => low + (high - low) * share(),
    oneOf: (choices) => choices[Math.floor(share() * choices.length)],
  };
}
