// Returns a function that draws a whole number below its argument. A seed repeats its draws.
export function dice(seed) {
  let state = seed * 1_000_003
  return count => (state = (state * 48271) % 2147483647) % count
}
