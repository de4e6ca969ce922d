// The slope is surveyed as a grid of squares. Row 0 is at the top, and the river runs below the
// last row.
import json { Json }

pub const columns = 16
pub const rows = 12
const cell_count = columns * rows

pub type Column = Int where 0 <= it < columns
pub type Row = Int where 0 <= it < rows
pub data Cell { column: Column, row: Row }

pub const cells: List<Cell> = List.filled_by(cell_count, index => cell_at(index))

pub proof fn cells_are_in_reading_order() {
  claim cells.size == columns * rows
  claim every i, cell in cells { cell.row * columns + cell.column == i }
}

fn cell_at(index: Int) -> Cell {
  require 0 <= index < cell_count

  Cell { column: index % columns, row: index / columns }
}

fn Cell.index(self) -> Int { @row * columns + @column }

// Returns none if the step would leave the grid.
pub fn Cell.step(self, across: Int, down: Int) -> Cell? {
  Cell { column: try Column.of(@column + across), row: try Row.of(@row + down) }
}

// A blanket or a digger takes up two squares by two. This is the top left one.
pub data Plot { column: Column, row: Row } where column < columns - 1 and row < rows - 1
pub Plot is Json

pub fn Plot.nearest(column: Int, row: Int) -> Plot {
  Plot { column: column.clamp(0, columns - 2), row: row.clamp(0, rows - 2) }
}

pub const plots: List<Plot> =
  cells.filter(cell => cell.step(1, 1) is not none).map(cell => Plot.nearest(cell.column, cell.row))

pub fn Plot.covers(self, cell: Cell) -> Bool {
  claim result == (cell.column - @column is 0 | 1 and cell.row - @row is 0 | 1)

  @column <= cell.column <= @column + 1 and @row <= cell.row <= @row + 1
}

pub fn Plot.cells(self) -> List<Cell> {
  List.filled_by(4, i => Cell { column: @column + i % 2, row: @row + i / 2 })
}

// A number for each square, such as the depth of its ice.
pub type Layer { values: List<Int> } where values.size == cell_count

pub fn Layer.from(value_at: fn(Cell) -> Int) -> Layer {
  claim every cell: Cell { result.at(cell) == value_at(cell) }

  Layer { values: List.filled_by(cell_count, index => value_at(cell_at(index))) }
}

pub fn Layer.filled(value: Int) -> Layer { Layer { values: List.filled(cell_count, value) } }

pub fn Layer.at(self, cell: Cell) -> Int { @values[cell.index()] }

pub fn Layer.add(edit self, cell: Cell, amount: Int) {
  claim every other: Cell {
    @at(other) == (old self).at(other) + (if other == cell { amount } else { 0 })
  }

  @values[cell.index()] += amount
}
