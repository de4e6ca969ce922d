const flat = Layer.filled(0)
const warm = Weather { sky: :sun, degrees: 10, hours: 2 }

fn across(layer: Layer, row: Int) -> List<Int> {
  [3, 4, 5, 6].map(column => layer.at(Cell { column, row }))
}

test "ice loses a centimeter for each degree, and more under a stream" {
  after = Thaw(flat, Layer.filled(50), warm, [], [])
  expect across(after.ice, 0) == [40, 40, 40, 40]
  expect across(after.flow, 7) == [80, 80, 80, 80]
  expect across(after.ice, 7) == [38, 38, 38, 38]
}

test "covered ice stands as a pedestal, and sends the water to either side" {
  after = Thaw(flat, Layer.filled(50), warm, [Plot { column: 4, row: 3 }], [])
  expect across(after.ice, 3) == [39, 50, 50, 39]
  expect across(after.flow, 3) == [70, 0, 0, 70]
  expect across(after.flow, 5) == [90, 10, 10, 90]
}

test "a digger's pit draws the water in" {
  after = Thaw(flat, Layer.filled(50), warm, [], [Plot { column: 4, row: 1 }])
  expect across(after.ice, 1) == [40, 26, 26, 40]
  expect across(after.flow, 1) == [10, 30, 30, 10]
}

test "two diggers go twice as deep, but not under a blanket" {
  pit = Plot { column: 4, row: 0 }
  after = Thaw(flat, Layer.filled(50), warm, [Plot { column: 5, row: 0 }], [pit, pit])
  expect across(after.ice, 0) == [40, 12, 50, 50]
}

test "bare ground sheds only rain" {
  after = Thaw(flat, flat, Weather { ..warm, sky: :rain }, [], [])
  expect after.ice == flat
  expect across(after.flow, 1) == [16, 16, 16, 16]
}

test "all the meltwater reaches the river" (depths: List<u8>, blankets: List<Plot>) {
  ice = Layer.from(
    cell => Int(depths.get((cell.column * 7 + cell.row * 3) % (depths.size + 1)) else 0)
  )
  flow = Thaw(flat, ice, warm, blankets, []).flow
  melted =
    grid.cells.filter(cell => not is_covered(cell, blankets)).sum(cell => min(ice.at(cell), 10))
  expect grid.cells.filter(cell => cell.row == grid.rows - 1).sum(cell => flow.at(cell)) == melted
}
