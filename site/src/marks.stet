// What's drawn over the wall to point out its cells.
import ./border { Cell }
import ./ring { Ring, polygon, scaled }
import ./round { Glued }

// Crosses out each wrong tile, for anyone who can't tell it by its color.
pub view Crosses(ring: Ring, cells: [Cell], ...g) {
  live path = cells.filter(cell => cell.is_wrong()).map(cell => cross(ring, cell)).join("")

  <g ...>
    <path class="cross under" d={@path}/>
    <path class="cross over" d={@path}/>
  </g>
}

fn cross(ring: Ring, cell: Cell) -> Text {
  ends = scaled(ring.corners(cell.row, cell.column), 0.3).map(corner => corner.text())
  "M{ends[0]} {ends[2]} M{ends[1]} {ends[3]}Z"
}

// Rings each wet tile with water. That's drawn in the joints, so it doesn't tint the tile.
view Wet(ring: Ring, cells: [Cell]) {
  outlines = cells.map(cell => polygon(ring.corners(cell.row, cell.column)))

  <path class="wet" d={outlines.join("")}/>
}

// Lights up the tiles that have just stuck, and then fades. The crosses stay while tiles are wet.
pub view Flash(ring: Ring, stuck: [Cell], wet: [Cell]) {
  right = stuck.filter(cell => not cell.is_wrong())

  <path class="gleam" d={right.map(cell => polygon(ring.corners(cell.row, cell.column))).join("")}/>
  if wet.is_empty() {
    <Crosses class="fresh fading" ring={ring} cells={stuck}/>
  } else {
    <Wet ring={ring} cells={wet}/>
    <Crosses class="fresh" ring={ring} cells={wet}/>
  }
}

// Outlines the cells that a sheet's tiles would come down on, if it were flipped at this hinge.
pub view Guide(ring: Ring, tiles: [Glued], hinge: Int) {
  outlines = tiles.map(tile => polygon(scaled(ring.corners(tile.row, hinge + tile.depth), 0.84)))

  <path class="guide" d={outlines.join("")}/>
}
