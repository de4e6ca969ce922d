// The piece of kit that the player is moving. Nothing is played until it's put down.
import widgets/toasts
import ./game
import ./presses
import ./rules/grid { Plot }
import ./rules/kit { Piece }
import ./rules/outlook
import ./rules/season { Move }
import ./words

pub var held: Piece? = none

// Where the held piece is shown, which is none for camp.
var aim: Plot? = none

// The move that would put the held piece where it's shown, if it needs one. Both what the player
// sees and what putting it down does come from this, so they can't disagree.
live pending: Move? = if @held is some(piece) and @aim != game.season.kit.plots.get(piece) {
  if @aim is some(plot) { :place(piece, plot) } else { :recall(piece) }
} else {
  none
}

// The season as it would be with the held piece put down, so that the player can see what it'd do.
pub live planned = if @pending is some(move) { game.season.after(move) } else { game.season }

pub live forecast = outlook.forecast(@planned)

pub fn toggle(piece: Piece) {
  if @held == piece { cancel() } else { pick_up(piece) }
}

// Returns false, and says why, if the piece can't be moved.
pub fn pick_up(piece: Piece) -> ignorable Bool {
  if game.season.has_left(piece.tool) {
    refuse_digger()
    return false
  }

  game.skip_ahead()
  @held = piece
  show_where_it_was()
  true
}

pub fn refuse_digger() {
  toasts.show(words.refusal(:diggers_gone))
  cancel()
}

// Empties the hand without making a move, so a piece that was being tried out stays where it was.
pub fn cancel() {
  @held = none
  @aim = none
  presses.stop_steering()
}

// Makes the move that's being shown, and returns false if there was one and it wasn't made.
pub fn put_down() -> ignorable Bool {
  is_placed = if @pending is some(move) { game.play(move) } else { true }
  cancel()
  is_placed
}

pub fn send_to_camp() {
  @aim = none
  put_down()
}

// A piece from camp first appears in the middle of the slope.
pub fn nudge(across: Int, down: Int) {
  @aim = match @aim {
    some(plot) => Plot.nearest(plot.column + across, plot.row + down)
    none => Plot { column: 7, row: 5 }
  }
}

// A plot of none shows it in camp.
pub fn show_at(plot: Plot?) { @aim = plot }

pub fn show_where_it_was() { @aim = game.season.kit.plots.get(@held else return) }
