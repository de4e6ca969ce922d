// The piece of kit that the player is moving. Nothing is played until it's put down.
import widgets/toasts
import ./game
import ./rules/grid { Plot }
import ./rules/kit { Piece }
import ./rules/outlook
import ./rules/season { Move }
import ./scene/camera { Point }
import ./scene/layout { Flag }
import ./scene/picking
import ./words

// A press on the slope becomes a drag once it has moved this far.
const drag_distance = 12.0

type Origin = slope(Point) | button
data Press { pointer: Int, origin: Origin }

pub var held: Piece? = none
var press: Press? = none

// Where the held piece is shown, which is none for camp.
var aim: Plot? = none

// The move that would put the held piece where it's shown, if it needs one. Both what the player
// sees and what letting go does come from this, so they can't disagree.
live pending: Move? = if @held is some(piece) and @aim != game.season.kit.plots.get(piece) {
  if @aim is some(plot) { :place(piece, plot) } else { :recall(piece) }
} else {
  none
}

// The season as it would be with the held piece put down, so that the player can see what it'd do.
pub live planned = if @pending is some(move) { game.season.after(move) } else { game.season }

pub live forecast = outlook.forecast(@planned)

pub fn toggle(piece: Piece) {
  if @held == piece { let_go() } else { pick_up(piece) }
}

// Returns false, and says why, if the piece can't be moved.
fn pick_up(piece: Piece) -> ignorable Bool {
  if game.season.has_left(piece.tool) {
    toasts.show(words.refusal(:diggers_gone))
    let_go()
    return false
  }

  game.skip_ahead()
  @held = piece
  @aim = game.season.kit.plots.get(piece)
  true
}

pub fn let_go() {
  @held = none
  @aim = none
  @press = none
}

// Returns false if that needed a move, and the move wasn't made.
pub fn put_down() -> ignorable Bool {
  is_placed = if @pending is some(move) { game.play(move) } else { true }
  let_go()
  is_placed
}

pub fn send_to_camp() {
  @aim = none
  put_down()
}

// A piece from camp first appears in the middle of the slope.
pub fn nudge(across: Int, down: Int) {
  @aim = match @aim {
    some(plot) => Plot.nearest(plot.column + across, plot.row + down)
    none => Plot { column: 7, row: 5 }
  }
}

pub fn start_press(pointer: Int, point: Point) {
  if @press is not none { return }
  @press = Press { pointer, origin: :slope(point) }
  follow(pointer, point)
}

pub fn start_button_drag(pointer: Int, piece: Piece) {
  if @press is none and pick_up(piece) { @press = Press { pointer, origin: :button } }
}

pub fn end_button_drag(pointer: Int, is_canceled: Bool) {
  if @press?.pointer != pointer { return }
  if is_canceled { let_go() } else { put_down() }
}

pub fn follow(pointer: Int, point: Point) {
  if @press is some(press) and press.pointer != pointer { return }
  if @held is none and @press?.origin is some(:slope(start)) {
    is_drag = point.distance(start) > drag_distance
    if is_drag and picking.piece_at(start, game.season) is some(piece) { pick_up(piece) }
  }

  if @held is none { return }
  @aim = picking.plot_at(point, game.season.ice)
  if @aim is none { leave_slope() }
}

// Off the picture, a piece that's been dragged from the slope is in camp. Any other is where it
// was.
pub fn leave_slope() {
  if @press?.origin is not some(:slope(_)) { @aim = game.season.kit.plots.get(@held else return) }
}

pub fn end_press(pointer: Int, point: Point, flags: [Flag]) {
  if @press?.pointer != pointer { return }
  @press = none
  if @held is not none {
    put_down()
  } else if picking.find_at(point, game.season, flags) is some(index) {
    game.select(index)
  } else if picking.piece_at(point, game.season) is some(piece) {
    toggle(piece)
  }
}
