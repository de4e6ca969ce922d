// Follows each press of the mouse or a finger, on the slope or on a piece's button, from its start
// to its end. The views only pass their events on, and hand.stet has the piece that's being moved.
import page
import ./game
import ./hand
import ./rules/kit { Piece }
import ./scene/camera { Point }
import ./scene/layout { Flag }
import ./scene/picking

type Origin = slope | button(Piece)

// What a press has turned out to be so far.
type Gesture = click | drag | refused

// `pointer` is none once it has been released. `start` is in the picture's units for a press on the
// slope, and in the screen's pixels for one on a button.
data Press { pointer: Int?, start: Point, gesture: Gesture = :click }

// A press becomes a drag once it has moved further than this. A button leaves room for a shaky tap.
table drag_distance(origin: Origin) -> F64 {
  :slope     => 12.0
  :button(_) => 16.0
}

// A press is kept after its release, since the browser may follow it with a click.
var latest = Map<Origin, Press>()

// Several fingers may be down, but only one press at a time steers the hand. One on the slope does
// so from its start, and one on a button from when it becomes a drag.
var steering: Origin? = none

// A press on the slope drags the piece that it starts on, unless there's already one in hand.
pub fn start_on_slope(event: PointerEvent) {
  if event.button != 0 or @steering is not none { return }
  @latest[:slope] = Press { pointer: event.id, start: point_on_slope(event) }
  @steering = :slope
  steer(event.id, point_on_slope(event))
}

pub fn move_on_slope(event: PointerEvent) {
  point = point_on_slope(event)
  if @steering == :slope and hand.held is none and becomes_drag(:slope, event.id, point) {
    if picking.piece_at(@latest[:slope].start, game.season) is some(piece) { hand.pick_up(piece) }
  }

  steer(event.id, point)
}

// Off the picture, a piece that's been dragged from the slope is in camp. Any other is where it
// was.
pub fn leave_slope() {
  if @steering != :slope { hand.show_where_it_was() }
}

// With nothing in hand, it picks whatever is under the pointer, however far that has moved.
pub fn end_on_slope(event: PointerEvent, flags: [Flag]) {
  if not release(:slope, event.id) { return }
  point = point_on_slope(event)
  if hand.held is not none {
    hand.put_down()
  } else if picking.find_at(point, game.season, flags) is some(index) {
    game.select(index)
  } else if picking.piece_at(point, game.season) is some(piece) {
    hand.pick_up(piece)
  }
}

// This also cancels the move of a piece that was picked up by a click or a key.
pub fn cancel_on_slope() {
  if pointer_on(:slope) is some(pointer) { release(:slope, pointer) }
  hand.cancel()
}

// A digger who has left is refused at once, whether a click or a drag would have followed.
pub fn start_on_button(piece: Piece, event: PointerEvent) {
  if event.button != 0 or pointer_on(:button(piece)) is not none { return }
  start = point_in_window(event)
  if game.season.has_left(piece.tool) {
    hand.refuse_digger()
    @latest[:button(piece)] = Press { pointer: none, start, gesture: :refused }
  } else {
    @latest[:button(piece)] = Press { pointer: event.id, start }
  }
}

pub fn move_on_button(piece: Piece, event: PointerEvent) {
  origin = Origin.button(piece)
  if pointer_on(origin) != event.id { return }
  if becomes_drag(origin, event.id, point_in_window(event)) and @steering is none {
    if hand.pick_up(piece) { @steering = origin }
  }

  if @latest[origin].gesture == :drag { steer(event.id, point_from_elsewhere(event)) }
}

pub fn end_on_button(piece: Piece, event: PointerEvent) {
  if release(:button(piece), event.id) { hand.put_down() }
}

pub fn cancel_on_button(piece: Piece, pointer: Int) {
  if release(:button(piece), pointer) { hand.cancel() }
}

// A mouse's menu swallows the release, but a finger that rests on a button may yet drag.
pub fn open_menu_on_button(piece: Piece, event: PointerEvent) {
  if not event.touch and pointer_on(:button(piece)) is some(pointer) {
    cancel_on_button(piece, pointer)
  }
}

// The browser's click counts only if its press was a click, or if it came from the keyboard.
pub fn click_button(piece: Piece, event: PointerEvent) {
  is_by_key = event.click_count == 0
  if is_by_key or @latest.get(:button(piece))?.gesture is none | some(:click) { hand.toggle(piece) }
}

// However the hand is emptied, the press that was steering it won't put anything down.
pub fn stop_steering() { @steering = none }

// A button that's taken off the page never hears its release, so new buttons start afresh.
pub fn forget_buttons() { @latest.retain((origin, _) => origin == :slope) }

fn pointer_on(origin: Origin) -> Int? { (try @latest.get(origin)).pointer }

// Returns true for just the move that turns this pointer's press into a drag.
fn becomes_drag(origin: Origin, pointer: Int, point: Point) -> Bool {
  if pointer_on(origin) != pointer or @latest[origin].gesture != :click { return false }
  if point.distance(@latest[origin].start) <= drag_distance(origin) { return false }
  @latest[origin].gesture = :drag
  true
}

// The piece in hand follows the press that's steering, or any pointer if there isn't one.
fn steer(pointer: Int, point: Point) {
  if hand.held is none { return }
  if @steering is some(origin) and pointer_on(origin) != pointer { return }
  plot = picking.plot_at(point, game.season.ice)
  hand.show_at(plot)
  if plot is none { leave_slope() }
}

// Ends this pointer's press, and returns true if it was steering.
fn release(origin: Origin, pointer: Int) -> ignorable Bool {
  if pointer_on(origin) != pointer { return false }
  @latest[origin].pointer = none
  if @steering != origin { return false }
  stop_steering()
  true
}

// The point of the picture that's under the pointer, for an event that the slope has heard.
pub fn point_on_slope(event: PointerEvent) -> Point { in_picture(event.x, event.y, event.width) }

// The same, for an event that another element has heard.
fn point_from_elsewhere(event: PointerEvent) -> Point {
  box = page.rect("#slope") else panic("the slope isn't on the page")
  in_picture(event.client_x - box.x, event.client_y - box.y, box.width)
}

fn in_picture(x: F64, y: F64, shown_width: F64) -> Point {
  Point { x: x * camera.width / shown_width, y: y * camera.width / shown_width }
}

fn point_in_window(event: PointerEvent) -> Point { Point { x: event.client_x, y: event.client_y } }
