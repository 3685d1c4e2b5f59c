// The picture at the center of each wall. It's only there to be looked at.
import ./colors
import ./levels { Level }
import ./ring { Point, inner_radius }
import ./stones { Stone }

const stone_size = 25.0

// These count stones from the middle one to the edge of a picture, and to the edge of its ground.
const picture_reach = 7
const ground_reach = 10

// The color in the picture's top left corner fills the rest of the circle.
pub fn emblem(level: Level) -> List<Stone> {
  rows = picture(level).lines().map(line => colors.from_letters(line) else panic("a stray letter"))
  var stones = List<Stone>()
  for y in -ground_reach..=ground_reach {
    for x in -ground_reach..=ground_reach {
      if F64(x).hypot(F64(y)) * stone_size > inner_radius { continue }
      is_in_picture = max(x.abs(), y.abs()) <= picture_reach
      color = if is_in_picture { rows[y + picture_reach][x + picture_reach] } else { rows[0][0] }
      stones.push(Stone { color, cell: square(x, y), grain: stones.size })
    }
  }

  stones
}

fn square(x: Int, y: Int) -> List<Point> {
  [(-0.5, -0.5), (0.5, -0.5), (0.5, 0.5), (-0.5, 0.5)].map(((right, down)) => Point {
    x: (F64(x) + right) * stone_size,
    y: (F64(y) + down) * stone_size,
  })
}

fn picture(level: Level) -> Str {
  match level {
    // This is an octopus.
    :ostia => """
      .....rrrrr.....
      ....rooorrr....
      ...roorrrrrr...
      ...rorrrrrrr...
      ...rrrrrrrrr...
      ...rr.krk.rr...
      rr..rrrrrrr..rr
      r....rrrrr....r
      rr.rrrrrrrrr.rr
      .rrrrrrrrrrrrr.
      ....rr.r.rr....
      .o.rr..r..rr.o.
      .orr..rr...rro.
      ......r..o.....
      ......rroo.....
      """
    // This is a bull.
    :knossos => """
      yy.yyyyyyyyy.yy
      y..yyyyyyyyy..y
      y..yyyyyyyyy..y
      y...yyyyyyy...y
      yy...kkkkk...yy
      yyyykkkkkkkyyyy
      ykkkkkkrkkkkkky
      yykkkkkkkkkkkyy
      yyyyk.kkk.kyyyy
      yyyykkkkkkkyyyy
      yyyyykkkkkyyyyy
      yyyyykkkkkyyyyy
      yyyyyrrrrryyyyy
      yyyyyrkrkryyyyy
      yyyyyyrrryyyyyy
      """
    // This is an owl.
    :athens => """
      ...k.......k...
      ...kkkkkkkkk...
      ..kyyykkkyyyk..
      ..kykyykyykyk..
      ..kyyyyoyyyyk..
      ..kkyykokyykk..
      ...kkkkkkkkk...
      ..kkkoooookkk..
      ..kkokokokokk..
      ..kkoooooookk..
      ..kkookokookk..
      ...kkoooookk...
      .g..kkkkkkk..g.
      .ggggygggygggg.
      ...g.......g...
      """
    // This is an amphora.
    :pompeii => """
      ....rrrrrrr....
      .....kkkkk.....
      ..kkk.rrr.kkk..
      ..k..krrrk..k..
      ..k..rrrrr..k..
      ...krorrrrrk...
      ...rorrrrrrr...
      ...kkkkkkkkk...
      ...ykykykyky...
      ...kkkkkkkkk...
      ....rorrrrr....
      ....rrrrrrr....
      .....rrrrr.....
      ......rrr......
      .....kkkkk.....
      """
    // This is a ship.
    :carthage => """
      tttttttkrrttttt
      tttkkkkkkkkkttt
      ttt.r.r.r.r.ttt
      ttt.r.r.r.r.ttt
      ttt.r.r.r.r.ttt
      ttt.r.r.r.r.ttt
      ttt.r.r.r.r.ttt
      kktttttkttttttk
      kttttttkttttttk
      kktttttktttttkk
      tkyyyyyyyyyyykt
      tkkkkkkkkkk.kkt
      ttkkkkkkkkkkkkk
      tbbtbbbtbbbtbbt
      tttbbtbbbtbbttt
      """
    // This is a peacock.
    :ravenna => """
      yyyyygggggyyyyy
      yyyggggtggggyyy
      yygtgggbgggtgyy
      yggbgggggggbggy
      ygggggbbbgggggy
      gtgggobkbggggtg
      gbgggggbbggggbg
      gggtgggbbggtggg
      gggbggbbbggbggg
      yggggbbbbbggggy
      yygggbbtbbgggyy
      yyyyybbtbbyyyyy
      yyyyyybbbyyyyyy
      yyyyyyryryyyyyy
      yyyyyrryrryyyyy
      """
    // This is a lighthouse.
    :alexandria => """
      bbbbbbbybbbbbbb
      bbyybbyoybbyybb
      bbbbbborobbbbbb
      byyyb.....byyyb
      bbbbbb.k.bbbbbb
      bbbbbb...bbbbbb
      bbbbbrrrrrbbbbb
      bbbbb.....bbbbb
      bbbbb.k.k.bbbbb
      bbbbb.....bbbbb
      bbbbrrrrrrrbbbb
      bbbb.......bbbb
      tbbb...k...bbbt
      bttb...k...bttb
      bbtttttttttttbb
      """
    // This is the sun.
    :antioch => """
      pppppppoppppppp
      ppoppppoppppopp
      pppoppoooppoppp
      ppppoyyyyyopppp
      ppppyyyyyyypppp
      pppyyyyyyyyyppp
      ppoyykyyykyyopp
      oooyyyyyyyyyooo
      ppoyoyyyyyoyopp
      pppyyryyyryyppp
      ppppyyrrryypppp
      ppppoyyyyyopppp
      pppoppoooppoppp
      ppoppppoppppopp
      pppppppoppppppp
      """
  }
}

test "every picture is a whole square" (level: Level) {
  expect picture(level).lines().map(line => line.size) == List.filled(15, 15)
  expect emblem(level).size > 15 * 15
}
