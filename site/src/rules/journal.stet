// What's kept between visits: the moves of the current week, and the best score on each patch.
import json { Json }
import ./laws
import ./season { Move, Season }

const last_patch = 9999

// This patch opens with a sandal, a mitten and a sled runner in sight.
pub const first_patch = 11

pub type PatchNumber = Int where 1 <= it <= last_patch, "Choose a patch from 1 to 9999."

pub data Journal {
  patch: PatchNumber = first_patch,
  moves: List<Move> = [],
  best_scores: Map<Int, Int> = Map(),
}

pub Journal is Json

// How much of a save couldn't be read.
pub type Damage = week | week_and_scores

pub data Reading { log: Journal = Journal {}, damage: Damage? = none }

// The part of a Journal that's worth having without the rest.
data Scores { best_scores: Map<Int, Int> }
Scores is Json

// Makes what it can of the browser's text, which is none on a first visit.
pub fn read_save(saved_text: Str?) -> Reading {
  text = saved_text else return Reading {}
  if json.try_decode<Journal>(text) is some(log) { return Reading { log } }
  scores = json.try_decode<Scores>(text) else return Reading { damage: :week_and_scores }
  Reading { log: Journal { best_scores: scores.best_scores }, damage: :week }
}

// Saved moves go through the rules again, so an edited save can't make an impossible game.
pub fn replay(start: Season, moves: [Move]) -> Season {
  // An expedition can fall short of this, since no shift ends in winter.
  spec ended =
    min(start.shift + moves.count(move => move == :end_shift), laws.length(start.schedule))
  claim result.shift <= ended and (start.schedule != :week or result.shift == ended)
  claim result.schedule == start.schedule
  claim season.all_follow(start.finds, result.finds)

  var week = start
  for move in moves {
    _ = week.play(move) catch _ { continue }
  }

  week
}

// Neither a shift nor a winter that has ended can be taken back.
pub fn Journal.can_undo(self) -> Bool {
  @moves.last() is some(move) and move is not :end_shift | :return_next_summer
}

pub fn Journal.undo(edit self) {
  spec moves = old @moves
  claim @moves
    == if moves.last() is none | some(:end_shift | :return_next_summer) {
      moves
    } else {
      moves[..moves.size - 1]
    }

  claim identical(self, Journal { ..old self, moves: @moves })

  if @can_undo() { _ = @moves.pop() }
}

pub fn Journal.best_score(self) -> Int { @best_scores.get(@patch) else 0 }

pub fn Journal.record_score(edit self, score: Int) {
  claim @best_scores.get(@patch) == max(score, (old @best_scores).get(@patch) else 0)
  claim every other: Int {
    other == @patch or @best_scores.get(other) == (old @best_scores).get(other)
  }

  claim @patch == old @patch and @moves == old @moves

  @best_scores[@patch] = max(score, @best_score())
}

pub fn Journal.next_patch(self) -> PatchNumber { @patch % last_patch + 1 }

test "a worse week doesn't replace a patch's best score" {
  var log = Journal {}
  for score in [300, 500, 400] { log.record_score(score) }
  expect log.best_score() == 500
  expect Journal { ..log, patch: log.next_patch() }.best_score() == 0
}
