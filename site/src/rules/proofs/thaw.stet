// What's true partway through the loop in `run_downhill`.
part of thaw

// The inflow from just the first `count` squares of the grid.
spec fn inflow_of_first(count: Int, cell: Cell, flow: Layer, surface: Layer) -> Int {
  above = (cell.row - 1) * grid.columns + cell.column
  (if above - 1 < count { drained(-1, cell, flow, surface) } else { 0 })
    + (if above < count { drained(0, cell, flow, surface) } else { 0 })
    + (if above + 1 < count { drained(1, cell, flow, surface) } else { 0 })
}

proof fn draining_loses_nothing(from: Int, below: Cell, before: Layer, after: Layer) {
  require 0 <= from < below.row * grid.columns + below.column
  require every cell: Cell {
    after.at(cell)
      == before.at(cell) + (if cell == below { before.at(grid.cells[from]) } else { 0 })
  }

  claim total_from(from + 1, after) == total_from(from, before)

  grid.cells_are_in_reading_order()
  rest = grid.cells[from + 1..]
  at = below.row * grid.columns + below.column - from - 1
  sum_differs_at(rest, at, cell => after.at(cell), cell => before.at(cell))
  prove total_from(from, before) == before.at(grid.cells[from]) + total_from(from + 1, before)
}
