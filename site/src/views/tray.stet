// A button for each blanket and digger, which says where it is, and picks it up or drags it.
import icons { Icon }
import ../game
import ../hand
import ../presses
import ../rules/kit { Piece }
import ../words

pub view Tray() {
  <div
    class="tray"
    role="group"
    aria-label="Blankets and diggers"
    on.mount={presses.forget_buttons()}
  >
    for piece in Piece.all { <PieceButton piece={piece}/> }
  </div>
}

view PieceButton(piece: Piece) {
  live duty = words.duty(hand.planned, piece)

  <button
    class="plain piece-{piece.name}"
    class.away={game.season.has_left(piece.tool)}
    aria-label="Move {piece.label}"
    aria-description={@duty}
    aria-pressed={hand.held == piece}
    on.pointerdown={presses.start_on_button(piece, event)}
    on.pointermove={presses.move_on_button(piece, event)}
    on.pointerup={presses.end_on_button(piece, event)}
    on.pointercancel={presses.cancel_on_button(piece, event.id)}
    on.contextmenu={presses.open_menu_on_button(piece, event)}
    on.click={presses.click_button(piece, event)}
  >
    <b>
      if piece.tool == :blanket { <i class="foil"></i> } else { <Icon name={icons.pickaxe}/> }
      {piece.short_label()}
    </b>
    <small class="duty">{@duty}</small>
  </button>
}
