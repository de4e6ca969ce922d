// A button for each blanket and digger, which says where it is, and picks it up or drags it.
import icons { Icon }
import ../game
import ../hand
import ../rules/kit { Piece }
import ../words
import ./slope

// A press becomes a drag after this many of the screen's pixels, which leaves room for a shaky tap.
const drag_distance = 16.0

data Press { pointer: Int, x: F64, y: F64 }

pub view Tray() {
  <div class="tray" role="group" aria-label="Blankets and diggers">
    for piece in Piece.all { <PieceButton piece={piece}/> }
  </div>
}

view PieceButton(piece: Piece) {
  var press: Press? = none

  // The browser may end a press with a click, even if it has been a drag or has been refused.
  var is_click = true

  live duty = words.duty(hand.planned, piece)
  live has_left = game.season.has_left(piece.tool)

  // A digger who has left is refused at the press, whether a click or a drag would have followed.
  fn start(event: PointerEvent) {
    if event.button != 0 or @press is not none { return }
    @is_click = not @has_left
    if @has_left { return hand.toggle(piece) }
    @press = Press { pointer: event.id, x: event.client_x, y: event.client_y }
  }

  fn follow(event: PointerEvent) {
    down = @press else return
    if down.pointer != event.id { return }
    if @is_click and (event.client_x - down.x).hypot(event.client_y - down.y) > drag_distance {
      @is_click = false
      hand.start_button_drag(event.id, piece)
    }

    if not @is_click { hand.follow(event.id, slope.point_under(event)) }
  }

  fn end(pointer: Int, is_canceled: Bool) {
    if @press?.pointer != pointer { return }
    @press = none
    hand.end_button_drag(pointer, is_canceled)
  }

  <button
    class="plain piece-{piece.name}"
    class.away={@has_left}
    aria-label="Move {piece.label}"
    aria-description={@duty}
    aria-pressed={hand.held == piece}
    on.pointerdown={start(event)}
    on.pointermove={follow(event)}
    on.pointerup={end(event.id, false)}
    on.pointercancel={end(event.id, true)}
    // A mouse's menu swallows the release, but a finger that rests here may yet drag.
    on.contextmenu={if not event.touch and @press is some(down) { end(down.pointer, true) }}
    on.click={if @is_click or event.click_count == 0 { hand.toggle(piece) }}
  >
    <b>
      if piece.tool == :blanket { <i class="foil"></i> } else { <Icon name={icons.pickaxe}/> }
      {piece.short_label()}
    </b>
    <small class="duty">{@duty}</small>
  </button>
}
