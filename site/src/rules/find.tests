// The heel lies 30 cm above the ground, and the toe 10.
fn sandal(column: grid.Column = 4, row: grid.Row = 3) -> Find {
  heel = Part { cell: Cell { column, row }, level: 30 }
  toe = Part { cell: Cell { column: column + 1, row }, level: 10 }
  Find(:left_sandal, [heel, toe])
}

test "it's free only when the ice has left its deepest part" {
  expect [31, 30, 11, 10].map(depth => sandal().exposed_count(Layer.filled(depth))) == [0, 1, 1, 2]
  expect not sandal().is_free(Layer.filled(11)) and sandal().is_free(Layer.filled(10))
}

test "the exposed heel decays while the frozen toe keeps" {
  var found = sandal()
  found.decay(Layer.filled(20), Layer.filled(20))
  expect found.parts.map(part => part.condition) == [85, 100]
  expect found.condition() == 85 and found.fate is none
}

test "it's lost when one part rots through" {
  var found = sandal()
  found.decay(Layer.filled(20), Layer.filled(132))
  expect found.condition() == 1 and found.fate is none
  found.decay(Layer.filled(20), Layer.filled(20))
  expect found.fate == :lost(:rotted)
}

test "water moves it only once it's loose" {
  var found = sandal()
  found.wash_down(1, Layer.filled(11))
  expect not found.has_moved()
  found.wash_down(1, Layer.filled(10))
  expect found.has_moved() and found.place() == sandal(column: 5, row: 4).place()
}

test "it slides along the side of the slope, and off the bottom into the river" {
  var found = sandal(column: 14, row: 10)
  found.wash_down(1, Layer.filled(0))
  expect found.place() == sandal(column: 14, row: 11).place() and found.fate is none
  found.wash_down(0, Layer.filled(0))
  expect found.fate == :lost(:swept_away)
}

test "a photograph counts only if it was taken before the object moved" {
  var early = sandal(), late = sandal()
  early.photograph()
  early.wash_down(0, Layer.filled(0))
  late.wash_down(0, Layer.filled(0))
  late.photograph()
  expect early.is_recorded() and not late.is_recorded() and not sandal().is_recorded()
}

test "the end of a game buries what's held, and takes what's loose" {
  var held = sandal(), loose = sandal()
  held.face_first_snow(Layer.filled(11))
  loose.face_first_snow(Layer.filled(10))
  expect held.fate == :buried and loose.fate == :lost(:left_out)
}
