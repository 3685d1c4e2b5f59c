// The colors that tiles come in. Designs are written in the source with a letter for each tile.
pub table Color | letter: Char | paint: Literal {
  ivory         | '.'          | "#f4ead2"
  ink           | 'k'          | "#23202a"
  red           | 'r'          | "#b93a26"
  orange        | 'o'          | "#e58338"
  gold          | 'y'          | "#f0bd3e"
  green         | 'g'          | "#3d8547"
  turquoise     | 't'          | "#45bdbb"
  blue          | 'b'          | "#1e4a9c"
  plum          | 'p'          | "#692a6b"
}

// Returns none if any of the letters isn't a color's.
pub fn from_letters(letters: Str) -> List<Color>? {
  var colors = List<Color>()
  for letter in letters.chars {
    colors.push(try Color.all.first_where(color => color.letter == letter))
  }

  colors
}

expect from_letters("r.b") == some([Color.red, Color.ivory, Color.blue])
expect from_letters("r?b") is none
