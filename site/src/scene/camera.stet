// Where things on the slope appear in the picture. The slope is seen from across the river.
import ../rules/grid { Cell, Layer, Plot }

pub const width = 1000.0
pub const height = 740.0

const top = 160.0
const row_height = 43.0

// A centimeter of ice raises its surface by this much in the picture.
pub const lift = 0.44

pub data Point { x: F64, y: F64 }

pub fn Point.distance(self, other: Point) -> F64 { (@x - other.x).hypot(@y - other.y) }

pub fn Point.bearing(self, other: Point) -> F64 { (other.y - @y).atan2(other.x - @x) }

pub fn Point.toward(self, other: Point, share: F64) -> Point {
  Point { x: mix(@x, other.x, share), y: mix(@y, other.y, share) }
}

pub fn mix(from: F64, to: F64, share: F64) -> F64 { from + (to - from) * share }

// Starts and ends gently, as `share` goes from 0 to 1.
pub fn ease(share: F64) -> F64 {
  t = share.clamp(0.0, 1.0)
  t * t * (3.0 - 2.0 * t)
}

// `column` and `row` are measured in squares from the grid's top left corner.
pub fn project(column: F64, row: F64, depth: F64) -> Point {
  column_width = 49.0 + 0.8 * row
  Point {
    x: width / 2.0 + (column - F64(grid.columns) / 2.0) * column_width,
    y: top + row * row_height - depth * lift,
  }
}

pub fn cell_center(cell: Cell, ice: Layer) -> Point {
  project(F64(cell.column) + 0.5, F64(cell.row) + 0.5, F64(ice.at(cell)))
}

pub fn plot_center(plot: Plot, ice: Layer) -> Point {
  depth = F64(plot.cells().sum(cell => ice.at(cell))) / 4.0
  project(F64(plot.column + 1), F64(plot.row + 1), depth)
}
