// Draws tiles so that they look cut by hand. All those of one color share a path, so that even a
// whole wall is only a dozen elements.
import random
import ./colors { Color }
import ./ring { Point, polygon, scaled }

// The rest of a cell is left for the mortar and for the stroke that rounds the tile's corners.
const share_of_cell = 0.78
const roughness = 2.4

// `grain` seeds a stone's chips and its shade, so that it looks the same every time it's drawn.
pub data Stone { color: Color, cell: List<Point>, grain: Int }

type Shade = plain | light | dark
data Shape { color: Color, shade: Shade, outline: Text }

fn shape_of(stone: Stone) -> Shape {
  var rng = random.new(stone.grain)
  var corners = scaled(stone.cell, share_of_cell)
  for edit corner in corners {
    corner.x += (rng.float() - 0.5) * roughness
    corner.y += (rng.float() - 0.5) * roughness
  }

  Shape { color: stone.color, shade: Shade.all[rng.below(3)], outline: polygon(corners) }
}

fn path_of(shapes: [Shape], is_wanted: fn(Shape) -> Bool) -> Text {
  shapes.filter(is_wanted).map(shape => shape.outline).join("")
}

pub view Stones(stones: [Stone], ...g) {
  live shapes = stones.map(shape_of)

  <g ...>
    <path class="shadow" d={path_of(@shapes, _ => true)}/>
    for color in Color.all if @shapes.any(shape => shape.color == color) {
      <path
        class="stone"
        fill={color.paint}
        stroke={color.paint}
        d={path_of(@shapes, shape => shape.color == color)}
      />
    }
    <path class="lighter" d={path_of(@shapes, shape => shape.shade == :light)}/>
    <path class="darker" d={path_of(@shapes, shape => shape.shade == :dark)}/>
  </g>
}
