// Turns the squares' depths into a smooth surface, and traces its contour lines.
import ../rules/grid { Cell, Layer }
import ./camera { Point, ease, mix }

// The samples run one square past each edge, where there's no ice, so every contour is closed.
const samples_per_square = 4
const across = (grid.columns + 2) * samples_per_square + 1
const down = (grid.rows + 2) * samples_per_square + 1

// Bare ground counts as below zero, so that deep ice beside it doesn't seem to spread over it.
const bare = -12.0

pub type Relief { depths: List<F64> }

pub fn Relief.new(ice: Layer) -> Relief {
  Relief { depths: List.filled_by(across * down, sample => depth_at(ice, position(sample))) }
}

pub fn Relief.toward(self, other: Relief, share: F64) -> Relief {
  Relief { depths: List.filled_by(@depths.size, i => mix(@depths[i], other.depths[i], share)) }
}

fn position(sample: Int) -> Point {
  scale = F64(samples_per_square)
  Point { x: F64(sample % across) / scale - 1.0, y: F64(sample / across) / scale - 1.0 }
}

// The wobble hides the straight edges of the squares.
fn depth_at(ice: Layer, at: Point) -> F64 {
  x = at.x - 0.5 + 0.11 * (at.y * 2.3 + at.x * 0.9).sin() + 0.05 * (at.y * 6.1 - at.x * 2.0).sin()
  y = at.y - 0.5 + 0.11 * (at.x * 2.1 - at.y * 1.1).sin() + 0.05 * (at.x * 5.7 + at.y * 1.7).sin()
  (column, row) = (x.floor().to_int_clamped(), y.floor().to_int_clamped())
  (right, below) = (steepen(x - x.floor()), steepen(y - y.floor()))
  upper = mix(square(ice, column, row), square(ice, column + 1, row), right)
  lower = mix(square(ice, column, row + 1), square(ice, column + 1, row + 1), right)
  mix(upper, lower, below)
}

// This gives a pedestal a flat top and steep sides.
fn steepen(share: F64) -> F64 { mix(share, ease(share), 0.75) }

fn square(ice: Layer, column: Int, row: Int) -> F64 {
  cell = Cell { column: 0, row: 0 }.step(column, row) else return bare
  if ice.at(cell) == 0 { bare } else { F64(ice.at(cell)) }
}

// The outlines of the ice that's deeper than `depth`, measured in squares.
pub fn Relief.contours(self, depth: F64) -> List<List<Point>> {
  links = @links(depth)
  var seen = Set<Int>(), outlines = List<List<Point>>()
  for start, _ in links {
    var outline = List<Point>(), edge = start
    while not seen.has(edge) {
      seen.add(edge)
      outline.push(@crossing(edge, depth))
      edge = links.get(edge) else panic("a contour isn't closed")
    }

    if not outline.is_empty() { outlines.push(outline) }
  }

  outlines
}

// This is marching squares. Sample n has edge 2n to its right and edge 2n + 1 below it, and the
// result maps the edge by which a contour enters a box of four samples to the one that it leaves
// by.
fn Relief.links(self, depth: F64) -> Map<Int, Int> {
  is_deep = @depths.map(sample => sample > depth)
  var links = Map<Int, Int>()
  for n in 0..across * (down - 1) - 1 {
    here = is_deep[n]
    if here == is_deep[n + 1] and here == is_deep[n + across] and here == is_deep[n + across + 1] {
      continue
    }

    corners = [here, is_deep[n + 1], is_deep[n + across + 1], is_deep[n + across]]
    edges = [2 * n, 2 * (n + 1) + 1, 2 * (n + across), 2 * n + 1]
    for entry in 0..4 {
      if corners[entry] or not corners[(entry + 1) % 4] { continue }
      var exit = (entry + 1) % 4
      while corners[(exit + 1) % 4] { exit = (exit + 1) % 4 }
      links[edges[entry]] = edges[exit]
    }
  }

  links
}

fn Relief.crossing(self, edge: Int, depth: F64) -> Point {
  from = edge / 2
  to = if edge % 2 == 0 { from + 1 } else { from + across }
  position(from).toward(position(to), (depth - @depths[from]) / (@depths[to] - @depths[from]))
}
