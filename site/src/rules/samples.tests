// Small seasons whose figures can be worked out by hand, and whole weeks of moves.
import random
import ./catalog { Kind }
import ./find { Find, Part }
import ./grid { Cell, Layer, Plot }
import ./kit { Piece }
import ./season { Move, Season }

const depth = 200

// It lies across the slope, with one part under each of these depths of ice.
pub fn lying(kind: Kind, column: Int, row: Int, covers: [Int]) -> Find {
  Find(kind, List.filled_by(covers.size, i => Part {
    cell: Cell { column: column + i, row },
    level: depth - covers[i],
  }))
}

pub fn on_level_ice(finds: [Find]) -> Season { Season(Layer.filled(0), Layer.filled(depth), finds) }

pub fn end_shifts(edit week: Season, count: Int) {
  for _ in 0..count { week.play(:end_shift) }
}

// A week of aimless moves, many of which will be refused. journal.tests has fingerprints of what
// they do, so a seed has to go on giving the same moves.
pub fn aimless_week(seed: Int) -> List<Move> {
  pieces = [Piece.blanket_a, :blanket_b, :blanket_c, :ingrid, :tomas]
  var rng = random.new(seed), moves = List<Move>()
  for _ in 0..14 {
    for _ in 0..rng.below(24) {
      moves.push(match rng.below(8) {
        0 | 1 => :place(pieces[rng.below(5)], Plot { column: rng.below(15), row: rng.below(11) })
        2 => :recall(pieces[rng.below(5)])
        3 | 4 => :photograph(rng.below(17) - 1)
        else => :lift(rng.below(17) - 1)
      })
    }

    moves.push(:end_shift)
  }

  moves
}

// A whole week on the first patch, as the first version of the page saved it.
pub const old_save: [u8] = embed "saves/patch_11.json"
