// Each wall's border, which is a motif repeated all the way around.
import ./colors
import ./levels { Level }
import ./mosaic { Design }

// With this many columns for each row, the tiles come out nearly square.
const columns_per_row = 12

// The build works these out, so a motif that has a stray letter or doesn't go evenly around stops
// it.
const all_designs: List<Design> = Level.all.map(repeat_motif)

pub fn design(level: Level) -> Design { all_designs[Int(level)] }

fn repeat_motif(level: Level) -> Design {
  lines = motif(level).lines()
  columns = lines.size * columns_per_row
  rows = lines.map(line => {
    colors.from_letters(line.repeat(columns / line.size)) else panic("a motif has a stray letter")
  })

  Design { columns, rows }
}

fn motif(level: Level) -> Str {
  match level {
    :ostia => """
      ...bbb..
      ..bb.b..
      .bbt....
      bbttttbb
      """
    :knossos => """
      rrr..bbb..
      .rrr..bbb.
      ..rrr..bbb
      .rrr..bbb.
      rrr..bbb..
      """
    :athens => """
      oooook
      okkkok
      okoook
      okokkk
      okoooo
      """
    :pompeii => """
      .ggg..ppp.
      g...g.ppp.
      g.r.g..p..
      .rrr.g...g
      .rrr..ggg.
      """
    :carthage => """
      bbbbboobbb
      obbyyyyybb
      ooyyyykyyb
      obb.....bb
      bbbbbobbbb
      """
    :ravenna => """
      bbybbbbbbb
      bbybbbb.bb
      yy.yybbbbb
      bbybbbbbtb
      bbybbbbbbb
      """
    :alexandria => """
      b..b..b..r..
      bb.b.bb.rrr.
      .bbbbb..rrr.
      ..bbb....g..
      ...g....gg..
      gggggggggggg
      """
    :antioch => """
      roy.kkkkkbt.
      kroy.kkkbt.k
      kkroy.kbt.kk
      kkkroy.t.kkk
      kkkbroy.kkkk
      kkbt.roy.kkk
      """
  }
}
