// The game in progress. Only the moves are kept, and the week is worked out from them.
import ./rules/patch
import ./rules/season { Move, Season }

const first_patch = 11

// How long the end of a shift takes to play out on the screen.
pub const shift_time = 1400ms

var moves: List<Move> = []

// While a shift plays out, this is the week as it was before.
pub var before: Season? = none

live start = patch.lay_out(first_patch)
pub live week = replay(@start, @moves)

fn replay(from: Season, played: [Move]) -> Season {
  var now = from
  for move in played {
    _ = now.play(move) catch _ { break }
  }

  now
}

pub action end_shift() {
  skip if running

  if @week.is_over() { return }
  @before = @week
  @moves.push(:end_shift)
  await sleep(shift_time)
  @before = none
}
