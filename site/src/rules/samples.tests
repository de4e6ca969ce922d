// Small seasons whose figures can be worked out by hand, and whole games of moves.
import random
import ./catalog { Kind }
import ./find { Find, Part }
import ./grid { Cell, Layer, Plot }
import ./kit { Piece }
import ./schedule { Schedule }
import ./season { Move, Season }

const depth = 200

// It lies across the slope, with one part under each of these depths of ice.
pub fn lying(kind: Kind, column: Int, row: Int, covers: [Int]) -> Find {
  Find(kind, List.filled_by(covers.size, i => Part {
    cell: Cell { column: column + i, row },
    level: depth - covers[i],
  }))
}

pub fn on_level_ice(finds: [Find], schedule: Schedule = :week) -> Season {
  Season(Layer.filled(0), Layer.filled(depth), finds, schedule: schedule)
}

pub fn end_shifts(edit season: Season, count: Int) {
  for _ in 0..count { season.play(:end_shift) }
}

// A week of aimless moves, many of which will be refused. journal.tests has fingerprints of what
// they do, so a seed has to go on giving the same moves.
pub fn aimless_week(seed: Int) -> List<Move> {
  pieces = [Piece.blanket_a, :blanket_b, :blanket_c, :ingrid, :tomas]
  var rng = random.new(seed), moves = List<Move>()
  for _ in 0..14 {
    for _ in 0..rng.below(24) {
      moves.push(match rng.below(8) {
        0 | 1 => :place(pieces[rng.below(5)], Plot { column: rng.below(15), row: rng.below(11) })
        2 => :recall(pieces[rng.below(5)])
        3 | 4 => :photograph(rng.below(17) - 1)
        else => :lift(rng.below(17) - 1)
      })
    }

    moves.push(:end_shift)
  }

  moves
}

// An expedition of aimless moves. The crew returns at random, so some of them fall in winter.
pub fn aimless_expedition(seed: Int) -> List<Move> {
  var rng = random.new(seed), moves = List<Move>()
  for move in aimless_week(seed) + aimless_week(seed + 1) + aimless_week(seed + 2) {
    if rng.chance(0.2) { moves.push(:return_next_summer) }
    moves.push(move)
  }

  moves
}

// The moves of a week in which this many shifts go by with nothing done.
pub fn idle_week(shifts: Int) -> List<Move> { List.filled(shifts, Move.end_shift) }

// The moves of an expedition in which this many shifts go by with nothing done. They stop in
// winter if the last of them is a late summer.
pub fn idle_expedition(shifts: Int) -> List<Move> {
  List.filled_by(shifts, shift => shift).flat_map(shift => if shift is 7 | 14 {
    [Move.return_next_summer, :end_shift]
  } else {
    [Move.end_shift]
  })
}

// A whole week on the first patch, as the first version of the page saved it.
pub const old_save: [u8] = embed "saves/patch_11.json"
