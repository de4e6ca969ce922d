// Lays out a snow patch. The same number always gives the same patch.
import random { Rng }
import ./catalog { Kind, Owner }
import ./find { Find, Part }
import ./grid { Cell, Layer }
import ./laws
import ./schedule { GameKind }
import ./season { Season }

const deepest_ice = 128.0

// The ice over the top of each find, in centimeters. This spreads their arrivals over the game.
const covers: List<Int> = [0, 0, 0, 6, 13, 20, 24, 32, 38, 44, 50, 54, 58, 70, 80]

// Each person's belongings are scattered around one of these.
const stopping_places: List<Cell> = [
  Cell { column: 4, row: 2 },
  Cell { column: 11, row: 2 },
  Cell { column: 8, row: 5 },
  Cell { column: 4, row: 7 },
  Cell { column: 11, row: 8 },
]

data Bed { kind: Kind, cells: List<Cell> }

pub fn lay_out(number: Int, kind: GameKind = :week) -> Season {
  // Each of the fifteen objects is there once, and nothing has happened to it yet.
  claim is_permutation(result.finds.map(found => found.kind), Kind.all)
  claim result.shift == 0 and every found in result.finds { laws.is_untouched(found) }

  var rng = random.new(number)
  ground = rolling(edit rng, height: 10.0)
  drifts = rolling(edit rng, height: 16.0)
  ice = shape_ice(edit rng, drifts)
  var beds = scatter(edit rng, ice)
  spec scattered = beds

  // Things tend to come out first where the ice is thin.
  beds.sort_by(bed => bed.cells.sum(cell => ice.at(cell)) / bed.cells.size / 45)
  proof permutation_map(beds, scattered, bed => bed.kind)
  var finds = List<Find>()
  for i, bed in beds {
    invariant finds.map(found => found.kind) == beds[..i].map(done => done.kind)

    // The first lies nearly flat, so that one shift of digging frees it.
    tilt = if i == 0 { 12 } else { 38 + rng.below(26) }
    finds.push(bury(bed, ice, covers[i], tilt, edit rng))
  }

  Season(ground, ice, finds, schedule: schedule.for_patch(number, kind))
}

// Gentle swells that run down the slope, between which the water gathers.
fn rolling(edit rng: Rng, height: F64) -> Layer {
  (first, second) = (rng.float() * 100.0, rng.float() * 100.0)
  Layer.from(cell => {
    (x, y) = (F64(cell.column), F64(cell.row))
    swell = (x * 1.25 + (y * 0.6 + first).sin() * 1.4 + second).sin()
    ((swell + 1.0) / 2.0 * height).to_int_clamped()
  })
}

// A flat-topped mound with a wavy edge.
fn shape_ice(edit rng: Rng, drifts: Layer) -> Layer {
  (first, second) = (rng.float() * 100.0, rng.float() * 100.0)
  Layer.from(cell => {
    (x, y) = ((F64(cell.column) - 7.5) / 7.9, (F64(cell.row) - 4.9) / 5.9)
    angle = y.atan2(x)
    reach = 1.0 + 0.06 * (3.0 * angle + first).sin() + 0.05 * (5.0 * angle + second).sin()
    distance = (x.abs().powi(3) + y.abs().powi(3)).cbrt() / reach
    ((1.0 - distance.powi(4)) * (deepest_ice + F64(drifts.at(cell)))).to_int_clamped(low: 0)
  })
}

fn scatter(edit rng: Rng, ice: Layer) -> List<Bed> {
  claim is_permutation(result.map(bed => bed.kind), Kind.all)

  var places = copy stopping_places
  var kinds: List<Kind> = copy Kind.all
  rng.shuffle(edit places)
  rng.shuffle(edit kinds)

  var beds = List<Bed>()
  for kind in kinds {
    taken = beds.flat_map(bed => bed.cells)
    var choices = lines_of(kind.length)
      .filter(line => line.all(cell => ice.at(cell) >= 60 and not taken.has(cell)))
    rng.shuffle(edit choices)
    place = places[Int(kind.owner)]
    cells = choices.min_by(line => awkwardness(line, place, taken))
      else panic("the patch has no room for a find")
    beds.push(Bed { kind, cells })
  }

  beds
}

// Every straight run of this many squares, across the slope or down it.
fn lines_of(length: Size) -> List<List<Cell>> {
  var lines = List<List<Cell>>()
  steps = List.filled_by(length, i => i)
  for start in grid.cells {
    lines.push(steps.filter_map(i => start.step(i, 0)))
    lines.push(steps.filter_map(i => start.step(0, i)))
  }

  lines.filter(line => line.size == length)
}

// A find should lie near its owner's stopping place, without crowding the others.
fn awkwardness(line: [Cell], place: Cell, taken: [Cell]) -> Int {
  line.sum(cell => distance(cell, place) + 6 * taken.count(other => distance(cell, other) == 1))
}

fn distance(a: Cell, b: Cell) -> Int { (a.column - b.column).abs() + (a.row - b.row).abs() }

// Every find lies at a tilt, so one end is in the sun while the other is still frozen in.
fn bury(bed: Bed, ice: Layer, cover: Int, tilt: Int, edit rng: Rng) -> Find {
  claim result.kind == bed.kind and laws.is_untouched(result)

  last = bed.cells.size - 1
  top = if rng.chance(0.5) { 0 } else { last }
  Find(bed.kind, List.filled_by(bed.cells.size, i => {
    depth = cover + tilt * (i - top).abs() / last
    Part { cell: bed.cells[i], level: max(0, ice.at(bed.cells[i]) - depth) }
  }))
}
