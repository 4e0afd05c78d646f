// How high the river runs. `push` is how hard it leans on the whole jam, in kilograms.
pub table Level | label: Str | push: Int {
  low           | "Low"      | 0
  middling      | "Middling" | 400
  high          | "High"     | 1000
  flood         | "Flood"    | 2000
}
