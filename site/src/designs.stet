// Each wall's border, which is a motif repeated all the way around.
import ./colors
import ./levels { Level }
import ./mosaic { Design }

// With this many columns for each row, the tiles come out nearly square.
const columns_per_row = 12

pub fn design(level: Level) -> Design {
  lines = motif(level).lines()
  columns = lines.size * columns_per_row
  rows = lines.map(line => {
    colors.from_letters(line.repeat(columns / line.size)) else panic("a motif has a stray letter")
  })

  Design { columns, rows }
}

fn motif(level: Level) -> Str {
  match level {
    :ostia => """
      ..bbb.
      .bb...
      bbbb..
      tttttt
      """
    :knossos => """
      rr.bby
      yrr.bb
      byrr.b
      yrr.bb
      rr.bby
      """
    :athens => """
      kkkkko
      koooko
      kokkko
      kokooo
      kokkkk
      """
    :pompeii => """
      .ggg..ppp.
      g...g.ppp.
      g.r.g..p..
      .rrr.g...g
      .rrr..ggg.
      """
    :carthage => """
      bbbbooobtb
      oybooooobb
      boyyyyk.ob
      oyb.....bb
      bbbb...bbb
      """
    :ravenna => """
      bbybbbbbb.
      byyybb.bbb
      yy.yybbbbb
      byyybbbtbb
      bbybbbbbbb
      """
    :alexandria => """
      b..b..b..r..
      bt.b.tb.rrr.
      .btbtb..ryr.
      ..byb....g..
      ...g....gg..
      gggggggggggg
      """
    :antioch => """
      roy.kkkkkbt.
      kroy.kkkbt.k
      kkroy.kbt.kk
      kkkroy.t.kkk
      kkkbroy.kkkk
      kkbt.roy.kkk
      """
  }
}
