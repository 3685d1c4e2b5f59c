// The walls that there are to finish, from the easiest to the hardest.

// How a wall's gaps are shaped. Each sheet has a gap of its own, or the gaps come in mirror-image
// pairs, or two sheets share each gap.
pub type Gaps = separate | twinned | shared

// `pace` is in columns a second, and `margin` is the most blank columns at a sheet's leading edge.
pub table Level | title: Str   | pattern: Str    | sheets: Size | pace: F64 | gaps: Gaps | margin: Int {
  ostia         | "Ostia"      | "Running waves" | 4            | 3.0       | :separate  | 0
  knossos       | "Knossos"    | "Chevrons"      | 5            | 4.0       | :separate  | 0
  athens        | "Athens"     | "Greek key"     | 6            | 4.0       | :twinned   | 0
  pompeii       | "Pompeii"    | "Grapevine"     | 6            | 4.0       | :separate  | 2
  carthage      | "Carthage"   | "Shoal of fish" | 6            | 4.5       | :shared    | 0
  ravenna       | "Ravenna"    | "Night sky"     | 6            | 5.0       | :twinned   | 2
  alexandria    | "Alexandria" | "Lotus"         | 8            | 6.0       | :shared    | 1
  antioch       | "Antioch"    | "Rainbow cable" | 8            | 7.0       | :twinned   | 3
}
