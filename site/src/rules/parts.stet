// The exercise is to trace an outbreak to its source. Each student holds one part of the evidence,
// and a room needs all four.
pub table Part | label: Str | letter: Str {
  map          | "Map"      | "M"
  timeline     | "Timeline" | "T"
  lab          | "Lab"      | "L"
  witness      | "Witness"  | "W"
}
