// What one shift does to the ice, and where its meltwater runs. Depths are in centimeters.
import ./grid { Cell, Layer, Plot }
import ./weather { Weather }

part proofs/thaw

pub const digging_depth = 14

// A stream cuts a centimeter of ice for each this much of its flow, up to `deepest_cut`.
const flow_per_cut = 40
const deepest_cut = 5

// Water only turns aside for a square that's lower by more than this.
const turning_drop = 2

// `surface` is the height of what the water ran over, and `flow` is how much crossed each square.
pub data Thaw { ice: Layer, surface: Layer, flow: Layer }

pub fn is_covered(cell: Cell, blankets: [Plot]) -> Bool {
  claim result == any plot in blankets { plot.covers(cell) }

  blankets.any(plot => plot.covers(cell))
}

pub fn Thaw.new(
  ground: Layer,
  ice: Layer,
  weather: Weather,
  blankets: [Plot],
  diggers: [Plot],
) -> Thaw {
  // Covered ice survives, whatever the sun, the streams and the diggers do.
  claim every cell: Cell {
    if is_covered(cell, blankets) { result.ice.at(cell) == ice.at(cell) }
  }

  // Ice never grows back, so nothing that has been freed is frozen in again.
  claim every cell: Cell { result.ice.at(cell) <= ice.at(cell) }

  claim is_due(result, ground, ice, weather, blankets, diggers)

  // All the meltwater and rain reaches the river, and no more than that.
  claim total_from(last_row_start, result.flow)
    == grid.cells.sum(cell => runoff(cell, ice, weather, blankets))

  melted = lowered(ice, Layer.filled(weather.degrees), blankets)
  digging = Layer.from(cell => digging_depth * diggers.count(plot => plot.covers(cell)))
  dug = lowered(melted, digging, blankets)
  surface = Layer.from(cell => ground.at(cell) + dug.at(cell))
  water = Layer.from(cell => ice.at(cell) - melted.at(cell) + weather.sky.rainfall)
  proof sum_same(grid.cells, cell => water.at(cell), cell => runoff(cell, ice, weather, blankets))
  flow = run_downhill(water, surface)
  cutting = Layer.from(cell => min(flow.at(cell) / flow_per_cut, deepest_cut))
  Thaw { ice: lowered(dug, cutting, blankets), surface, flow }
}

// The water runs over the ground and whatever ice the warmth and the diggers have left. The flow
// across a square is its own meltwater and rain, and all that drains into it. The stronger it is,
// the deeper it then cuts the ice.
pub spec fn is_due(
  melt: Thaw,
  ground: Layer,
  ice: Layer,
  weather: Weather,
  blankets: [Plot],
  diggers: [Plot],
) -> Bool {
  every cell: Cell {
    wear = weather.degrees + digging_depth * diggers.count(plot => plot.covers(cell))
    left = ice.at(cell) - min(unshaded(cell, ice, blankets), wear)
    water = runoff(cell, ice, weather, blankets) + inflow(cell, melt.flow, melt.surface)
    cut = max(0, min(water / flow_per_cut, deepest_cut))
    melt.surface.at(cell) == ground.at(cell) + left
      and melt.flow.at(cell) == water
      and left - deepest_cut <= melt.ice.at(cell) <= left
      and melt.ice.at(cell) == ice.at(cell) - min(unshaded(cell, ice, blankets), wear + cut)
      and (if left >= 0 { melt.ice.at(cell) >= 0 })
  }
}

spec fn unshaded(cell: Cell, ice: Layer, blankets: [Plot]) -> Int {
  if any plot in blankets { plot.covers(cell) } { 0 } else { max(0, ice.at(cell)) }
}

spec fn runoff(cell: Cell, ice: Layer, weather: Weather, blankets: [Plot]) -> Int {
  min(unshaded(cell, ice, blankets), weather.degrees) + weather.sky.rainfall
}

fn lowered(ice: Layer, loss: Layer, blankets: [Plot]) -> Layer {
  claim every cell: Cell {
    if is_covered(cell, blankets) { result.at(cell) == ice.at(cell) }
  }

  claim every cell: Cell { result.at(cell) <= ice.at(cell) }

  Layer.from(cell => {
    depth = ice.at(cell)
    if is_covered(cell, blankets) { depth } else { depth - max(0, min(loss.at(cell), depth)) }
  })
}

// Adds each square's water to all the squares that it crosses on its way to the river.
fn run_downhill(take water: Layer, surface: Layer) -> Layer {
  claim every cell: Cell {
    result.at(cell) == (old water).at(cell) + inflow(cell, result, surface)
  }

  claim total_from(last_row_start, result) == total_from(0, old water)

  var flow = water
  for done, cell in grid.cells {
    invariant every other: Cell {
      flow.at(other) == (old water).at(other) + inflow_of_first(done, other, flow, surface)
    }

    invariant total_from(min(done, last_row_start), flow) == total_from(0, old water)

    prove cell.row * grid.columns + cell.column == done
    if outlet(cell, surface) is some(below) {
      spec before = flow
      flow.add(below, flow.at(cell))
      proof draining_loses_nothing(done, below, before, flow)
    }
  }

  flow
}

// Water leaves a square for the lowest of the three below it. From the last row it enters the
// river.
pub fn outlet(cell: Cell, surface: Layer) -> Cell? {
  claim (result is none) == (cell.row == grid.rows - 1)
  claim if result is some(next) {
    next.row == cell.row + 1 and (next.column - cell.column).abs() <= 1
  }

  // It never climbs a pedestal when there's a way round.
  claim every other: Cell {
    if result is some(next) and other.row == next.row and (other.column - cell.column).abs() <= 1 {
      surface.at(next) <= surface.at(other) + turning_drop
    }
  }

  ahead = try cell.step(0, 1)
  left = cell.step(-1, 1) else ahead
  right = cell.step(1, 1) else ahead
  aside = if surface.at(left) <= surface.at(right) { left } else { right }
  if surface.at(aside) + turning_drop < surface.at(ahead) { aside } else { ahead }
}

// All the water that drains into a square, from the three above it.
spec fn inflow(cell: Cell, flow: Layer, surface: Layer) -> Int {
  drained(-1, cell, flow, surface)
    + drained(0, cell, flow, surface)
    + drained(1, cell, flow, surface)
}

spec fn drained(across: Int, cell: Cell, flow: Layer, surface: Layer) -> Int {
  if cell.row == 0 or not (0 <= cell.column + across < grid.columns) { return 0 }
  above = Cell { column: cell.column + across, row: cell.row - 1 }
  if outlet(above, surface) == cell { flow.at(above) } else { 0 }
}

const last_row_start = (grid.rows - 1) * grid.columns

// Adds up the squares in reading order, from this one to the last.
spec fn total_from(first: Int, layer: Layer) -> Int {
  require 0 <= first <= grid.cells.size

  grid.cells[first..].sum(cell => layer.at(cell))
}
