// Draws a sheet of tiles with its leading edge at the top of the wall, trailing off to the left.
import ./ring { Ring, inner_radius, outer_radius, polar }
import ./round { Glued }
import ./stones { Stone, Stones }

const outer_edge = outer_radius + 24.0
const inner_edge = inner_radius - 24.0

pub view Sheet(ring: Ring, tiles: [Glued], width: Int, offcut: Int, is_face_down: Bool = false) {
  live outline = paper_outline(ring, width)

  <path class="paper" d={@outline}/>
  <path class="ruling" d={ruling(ring, width)}/>
  <Stones stones={tiles.map(tile => stone_for(ring, tile, offcut))}/>
  if is_face_down { <path class="paper back" d={@outline}/> }
  <line class="edge" y1={-outer_edge - 6.0} y2={-inner_edge + 6.0}/>
  <line class="edge shine" y1={-outer_edge - 6.0} y2={-inner_edge + 6.0}/>
}

// The grain goes by the depth that a tile was dealt at, so it looks the same after a trim.
fn stone_for(ring: Ring, tile: Glued, offcut: Int) -> Stone {
  Stone {
    color: tile.color,
    cell: ring.corners(tile.row, -1 - tile.depth),
    grain: tile.row * ring.columns + offcut + tile.depth,
  }
}

// A pencil line behind each column lets the player count the blank ones.
fn ruling(ring: Ring, width: Int) -> Text {
  var path = ""
  for column in 1..=width {
    turns = -ring.turns(column)
    path.add("M{polar(outer_radius, turns).text()} {polar(inner_radius, turns).text()}")
  }

  path
}

fn paper_outline(ring: Ring, width: Int) -> Text {
  tail = -ring.turns(width) - 0.008
  outside = "A{outer_edge},{outer_edge} 0 0 0 {polar(outer_edge, tail).text()}"
  inside = "A{inner_edge},{inner_edge} 0 0 1 0,{-inner_edge}"
  "M0,{-outer_edge} {outside} L{polar(inner_edge, tail).text()} {inside} Z"
}
