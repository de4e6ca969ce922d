// The piece of kit that the player is moving. Nothing is played until it's put down.
import widgets/toasts
import ./game
import ./rules/grid { Plot }
import ./rules/kit { Piece }
import ./rules/outlook
import ./rules/season { Season }
import ./scene/camera { Point }
import ./scene/layout { Flag }
import ./scene/picking
import ./words

// A press becomes a drag once it has moved this far.
const drag_distance = 12.0

data Press { pointer: Int, start: Point }

pub var held: Piece? = none
var aim: Plot? = none
var press: Press? = none

// The week as it would be with the held piece put down, so that the player can see what it'd do.
pub live planned = with_piece(game.week, @held, @aim)
pub live forecast = outlook.forecast(@planned)

fn with_piece(week: Season, piece: Piece?, plot: Plot?) -> Season {
  var trial = week
  _ = trial.play(:place(piece else return week, plot else return week)) catch _ { return week }
  trial
}

pub fn toggle(piece: Piece) {
  if game.week.has_left(piece.tool) {
    toasts.show(words.refusal(:diggers_gone))
    return let_go()
  }

  if @held == piece { return let_go() }
  game.skip_ahead()
  @held = piece
  @aim = game.week.kit.plots.get(piece)
}

pub fn let_go() {
  @held = none
  @aim = none
  @press = none
}

// Returns false if that needed a move, and the move wasn't made.
pub fn put_down() -> ignorable Bool {
  var is_placed = true
  if @held is some(piece) and @aim is some(plot) and game.week.kit.plots.get(piece) != plot {
    is_placed = game.play(:place(piece, plot))
  }

  let_go()
  is_placed
}

pub fn send_to_camp() {
  if @held is some(piece) and game.week.kit.plots.has(piece) { game.play(:recall(piece)) }
  let_go()
}

// A piece from camp first appears in the middle of the slope.
pub fn nudge(across: Int, down: Int) {
  @aim = match @aim {
    some(plot) => Plot.nearest(plot.column + across, plot.row + down)
    none => Plot { column: 7, row: 5 }
  }
}

pub fn start_press(pointer: Int, point: Point) {
  if @press is not none { return }
  @press = Press { pointer, start: point }
  follow(pointer, point)
}

pub fn follow(pointer: Int, point: Point) {
  if @press is some(press) {
    if press.pointer != pointer { return }
    is_drag = @held is none and point.distance(press.start) > drag_distance
    if is_drag and picking.piece_at(press.start, game.week) is some(piece) { toggle(piece) }
  }

  if @held is not none { @aim = picking.plot_at(point, game.week.ice) }
}

pub fn leave_slope() {
  if @press is none { @aim = game.week.kit.plots.get(@held else return) }
}

pub fn end_press(pointer: Int, point: Point, flags: [Flag]) {
  if @press?.pointer != pointer { return }
  @press = none
  if @held is not none {
    if @aim is none { send_to_camp() } else { put_down() }
  } else if picking.find_at(point, game.week, flags) is some(index) {
    game.select(index)
  } else if picking.piece_at(point, game.week) is some(piece) {
    toggle(piece)
  }
}
