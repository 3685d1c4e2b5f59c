// Draws what's in the wall: the mortar, the emblem, two rims and the border between them.
import ./border { Border, Cell }
import ./colors { Color }
import ./emblems { emblem }
import ./levels { Level }
import ./ring { inner_radius, outer_radius, polygon, scaled, wedge }
import ./stones { Stone, Stones }

const rim_width = 17.0

pub view Roundel(level: Level, border: Border, ...svg) {
  <svg viewBox="-500 -500 1000 1000" ...>
    <circle class="frame" r="488"/>
    <circle class="mortar" r="477"/>
    <Stones stones={emblem(level)}/>
    // More mortar trims the emblem's square stones to a circle.
    <circle class="trim" r={inner_radius + 2.0} stroke-width={2.0 * rim_width + 6.0}/>
    <Stones stones={rim(outer_radius + rim_width, 132) + rim(inner_radius, 76)}/>
    <Sketch border={border}/>
    <Stones class="laid" stones={border.cells.filter_map(cell => stone_in(border, cell))}/>
  </svg>
}

// Each gap has a dab of paint on its mortar, in the color that belongs there.
view Sketch(border: Border) {
  <g class="sketch">
    for color in Color.all {
      gaps = border.cells.filter(cell => cell.laid is none and cell.wanted == color)
      dabs = gaps.map(cell => polygon(scaled(border.ring.corners(cell.row, cell.column), 0.13)))
      if not dabs.is_empty() {
        <path fill={color.paint} stroke={color.paint} d={dabs.join("")}/>
      }
    }
  </g>
}

fn stone_in(border: Border, cell: Cell) -> Stone? {
  Stone {
    color: try cell.laid,
    cell: border.ring.corners(cell.row, cell.column),
    grain: cell.row * border.ring.columns + cell.column,
  }
}

fn rim(radius: F64, count: Size) -> List<Stone> {
  List.filled_by(count, i => Stone {
    color: :ink,
    cell: wedge(radius, radius - rim_width, F64(i) / F64(count), F64(i + 1) / F64(count)),
    grain: i,
  })
}
