// Where the border's cells are in the picture, whose center is the origin. The border is round, so
// a mirror along any joint between two columns takes each cell exactly onto another.
import math { tau }

pub const outer_radius = 456.0
pub const inner_radius = 266.0

pub data Point { x: F64, y: F64 }
pub data Ring { columns: Int, rows: Int }

// Goes clockwise from the top, by a share of a whole turn.
pub fn polar(radius: F64, turns: F64) -> Point {
  Point { x: radius * (turns * tau).sin(), y: -radius * (turns * tau).cos() }
}

// A negative column is counted back from the top.
pub fn Ring.corners(self, row: Int, column: Int) -> List<Point> {
  wedge(@radius(row), @radius(row + 1), @turns(column), @turns(column + 1))
}

pub fn Ring.turns(self, columns: Int) -> F64 { F64(columns) / F64(@columns) }

// Rows get thinner toward the center just as their cells get narrower, which keeps the cells
// square.
fn Ring.radius(self, row: Int) -> F64 {
  outer_radius * (inner_radius / outer_radius).pow(F64(row) / F64(@rows))
}

pub fn wedge(outer: F64, inner: F64, from: F64, to: F64) -> List<Point> {
  [polar(outer, from), polar(outer, to), polar(inner, to), polar(inner, from)]
}

pub fn center(corners: [Point]) -> Point {
  count = F64(corners.size)
  Point { x: corners.sum(corner => corner.x) / count, y: corners.sum(corner => corner.y) / count }
}

// Shrinks a shape toward its own center.
pub fn scaled(corners: [Point], scale: F64) -> List<Point> {
  middle = center(corners)
  corners.map(corner => Point {
    x: middle.x + (corner.x - middle.x) * scale,
    y: middle.y + (corner.y - middle.y) * scale,
  })
}

pub fn Point.text(self) -> Text { "{@x.to_fixed(1)},{@y.to_fixed(1)}" }

// A closed shape, as part of an SVG path.
pub fn polygon(corners: [Point]) -> Text {
  "M" + corners.map(corner => corner.text()).join(" ") + "Z"
}
