// The piece of kit that the player is moving. Nothing is played until it's put down.
import widgets/toasts
import ./game
import ./rules/grid { Plot }
import ./rules/journal
import ./rules/kit { Piece }
import ./rules/outlook
import ./rules/season { Move }
import ./scene/camera { Point }
import ./scene/layout { Flag }
import ./scene/picking
import ./words

// A press becomes a drag once it has moved this far.
const drag_distance = 12.0

data Press { pointer: Int, start: Point }

pub var held: Piece? = none
var press: Press? = none

// Where the held piece is shown, which is none for camp.
var aim: Plot? = none

// The move that would put the held piece where it's shown, if it needs one. Both what the player
// sees and what letting go does come from this, so they can't disagree.
live pending: Move? = if @held is some(piece) and @aim != game.week.kit.plots.get(piece) {
  if @aim is some(plot) { :place(piece, plot) } else { :recall(piece) }
} else {
  none
}

// The week as it would be with the held piece put down, so that the player can see what it'd do.
pub live planned = if @pending is some(move) {
  journal.replay(game.week, [move])
} else {
  game.week
}

pub live forecast = outlook.forecast(@planned)

pub fn toggle(piece: Piece) {
  if game.week.has_left(piece.tool) {
    toasts.show(words.refusal(:diggers_gone))
    return let_go()
  }

  if @held == piece { return let_go() }
  game.skip_ahead()
  @held = piece
  @aim = game.week.kit.plots.get(piece)
}

pub fn let_go() {
  @held = none
  @aim = none
  @press = none
}

// Returns false if that needed a move, and the move wasn't made.
pub fn put_down() -> ignorable Bool {
  is_placed = if @pending is some(move) { game.play(move) } else { true }
  let_go()
  is_placed
}

pub fn send_to_camp() {
  @aim = none
  put_down()
}

// A piece from camp first appears in the middle of the slope.
pub fn nudge(across: Int, down: Int) {
  @aim = match @aim {
    some(plot) => Plot.nearest(plot.column + across, plot.row + down)
    none => Plot { column: 7, row: 5 }
  }
}

pub fn start_press(pointer: Int, point: Point) {
  if @press is not none { return }
  @press = Press { pointer, start: point }
  follow(pointer, point)
}

pub fn follow(pointer: Int, point: Point) {
  if @press is some(press) {
    if press.pointer != pointer { return }
    is_drag = @held is none and point.distance(press.start) > drag_distance
    if is_drag and picking.piece_at(press.start, game.week) is some(piece) { toggle(piece) }
  }

  if @held is none { return }
  @aim = picking.plot_at(point, game.week.ice)
  if @aim is none { leave_slope() }
}

// Off the picture, a piece that's being dragged is in camp. Any other is where it was.
pub fn leave_slope() {
  if @press is none { @aim = game.week.kit.plots.get(@held else return) }
}

pub fn end_press(pointer: Int, point: Point, flags: [Flag]) {
  if @press?.pointer != pointer { return }
  @press = none
  if @held is not none {
    put_down()
  } else if picking.find_at(point, game.week, flags) is some(index) {
    game.select(index)
  } else if picking.piece_at(point, game.week) is some(piece) {
    toggle(piece)
  }
}
