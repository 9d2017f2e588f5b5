// The four buckets.
pub table Color | label: Str {
  red           | "Red"
  yellow        | "Yellow"
  green         | "Green"
  blue          | "Blue"
}
