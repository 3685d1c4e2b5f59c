// The walls that there are to finish, from the easiest to the hardest.

// How a wall's gaps are shaped. Each sheet has a gap of its own, or the gaps come in mirror-image
// pairs, or two sheets share each gap.
pub type Gaps = separate | twinned | shared

// `pace` is in columns a second, and `margin` is the most blank columns at a sheet's leading edge.
pub table Level | title: Str   | pattern: Str    | sheets: Size | pace: F64 | gaps: Gaps | margin: Int {
  ostia         | "Ostia"      | "Running waves" | 4            | 3.0       | :separate  | 0
  knossos       | "Knossos"    | "Chevrons"      | 5            | 4.0       | :separate  | 0
  athens        | "Athens"     | "Greek key"     | 6            | 4.0       | :twinned   | 0
  pompeii       | "Pompeii"    | "Grapevine"     | 6            | 4.0       | :separate  | 2
  carthage      | "Carthage"   | "Shoal of fish" | 6            | 4.5       | :shared    | 0
  ravenna       | "Ravenna"    | "Night sky"     | 6            | 5.0       | :twinned   | 2
  alexandria    | "Alexandria" | "Lotus"         | 8            | 6.0       | :shared    | 1
  antioch       | "Antioch"    | "Rainbow cable" | 8            | 7.0       | :twinned   | 3
}

pub fn Level.next(self) -> Level? { Level.all.get(Int(self) + 1) }

// What to look out for, which is shown until the first flip.
pub table advice(level: Level) -> Str {
  :ostia      => "The sheet turns over its pink edge, like a page. It lands mirrored, so flip when the pink outline fits a gap exactly."
  :knossos    => "Find the gap that's the sheet's mirror image, and flip just as the pink edge reaches its first empty cell."
  :athens     => "The gaps come in mirror pairs. The one that looks just like your sheet is the wrong one."
  :pompeii    => "These sheets have blank paper in front. Flip one column early for each blank column."
  :carthage   => "Two sheets share each gap. Match the dabs of paint to see which half is yours."
  :ravenna    => "Mirror pairs and blank paper together. Let the stars guide you."
  :alexandria => "Smaller tiles, shared gaps, and one blank column in front of every sheet."
  :antioch    => "The fastest wall, with mirror pairs and up to three blank columns. Take an extra pass if you need one."
}
