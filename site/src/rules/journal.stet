// What's kept between visits: the moves of the current game, and the best scores on each patch.
import json { Json }
import ./schedule { GameKind }
import ./season { Move }

const last_patch = 9999

// This patch opens with a sandal, a mitten and a sled runner in sight.
pub const first_patch = 11

pub type PatchNumber = Int where 1 <= it <= last_patch, "Choose a patch from 1 to 9999."

// `best_scores` are those of weeks, and keep the name that they had before there were expeditions.
pub data Journal {
  patch: PatchNumber = first_patch,
  kind: GameKind = :week,
  moves: List<Move> = [],
  best_scores: Map<Int, Int> = Map(),
  best_expeditions: Map<Int, Int> = Map(),
}

pub Journal is Json

// Neither a shift nor a winter that has ended can be taken back.
pub fn Journal.can_undo(self) -> Bool {
  @moves.last() is some(move) and move is not :end_shift | :return_next_summer
}

pub fn Journal.undo(edit self) {
  spec moves = old @moves
  claim @moves
    == if moves.last() is none | some(:end_shift | :return_next_summer) {
      moves
    } else {
      moves[..moves.size - 1]
    }

  claim identical(self, Journal { ..old self, moves: @moves })

  if @can_undo() { _ = @moves.pop() }
}

pub fn Journal.new_game(self, patch: PatchNumber, kind: GameKind) -> Journal {
  claim result.patch == patch and result.kind == kind and result.moves.is_empty()
  claim result.best_scores == @best_scores and result.best_expeditions == @best_expeditions

  Journal { ..self, patch, kind, moves: [] }
}

// The best score on this patch, in this kind of game.
pub fn Journal.best_score(self) -> Int {
  claim result == (best_of(self, @kind, @patch) else 0)

  match @kind {
    :week => @best_scores.get(@patch) else 0
    :expedition => @best_expeditions.get(@patch) else 0
  }
}

pub fn Journal.record_score(edit self, score: Int) {
  claim best_of(self, @kind, @patch) == max(score, best_of(old self, @kind, @patch) else 0)

  // It touches no other patch's best, and no best of the other kind of game.
  claim every kind: GameKind {
    every patch: Int {
      (kind == @kind and patch == @patch)
        or best_of(self, kind, patch) == best_of(old self, kind, patch)
    }
  }

  claim @patch == old @patch and @kind == old @kind and @moves == old @moves

  best = max(score, @best_score())
  match @kind {
    :week => @best_scores[@patch] = best
    :expedition => @best_expeditions[@patch] = best
  }
}

spec fn best_of(log: Journal, kind: GameKind, patch: Int) -> Int? {
  if kind == :week { log.best_scores.get(patch) } else { log.best_expeditions.get(patch) }
}

pub fn Journal.next_patch(self) -> PatchNumber { @patch % last_patch + 1 }
