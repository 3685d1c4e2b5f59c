import ./colors

// Columns 1, 2 and 4 are on one sheet, which was peeled off over hinge 1.
fn sample() -> Row {
  design = colors.from_letters(".rb.g.") else panic("not colors")
  Row.cut(design, [none, 0, 0, none, 0, none], [1])
}

fn places(row: Row) -> List<Place> { [1, 2, 4].map(home => row.tiles[home].place) }

test "the tile that was nearest the hinge rides nearest the leading edge" {
  expect places(sample()) == [:paper(0, 0), :paper(0, 1), :paper(0, 3)]
}

test "a flip at the hinge that a sheet was cut at puts every tile back" {
  expect places(sample().flipped(0, 1)) == [:wall(1), :wall(2), :wall(4)]
}

test "a late flip sets the tile that finds room, and the rest keep their spots on the paper" {
  expect places(sample().flipped(0, 2)) == [:wall(2), :paper(0, 1), :paper(0, 3)]
}

test "a flip reaches past the last column to the first ones" {
  expect places(sample().flipped(0, 5)) == [:paper(0, 0), :paper(0, 1), :wall(2)]
}

test "a flip leaves other sheets alone" { expect sample().flipped(1, 1) == sample() }
