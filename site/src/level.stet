// How high the river runs. `digit` stands for the level in a link, and `push` is how hard the water
// leans on the whole jam, in kilograms.
pub table Level | label: Str | digit: u8 | push: Int {
  low           | "Low"      | '0'       | 0
  middling      | "Middling" | '1'       | 400
  high          | "High"     | '2'       | 1000
  flood         | "Flood"    | '3'       | 2000
}
