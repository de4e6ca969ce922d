// A button for each blanket and digger, which says where it is and picks it up.
import icons { Icon }
import ../hand
import ../rules/kit { Piece }
import ../words

pub view Tray() {
  <div class="tray" role="group" aria-label="Blankets and diggers">
    for piece in Piece.all {
      duty = words.duty(hand.planned, piece)
      <button
        class="plain piece-{piece.name}"
        aria-label="Move {piece.label}"
        aria-description={duty}
        aria-pressed={hand.held == piece}
        on.click={hand.toggle(piece)}
      >
        <b>
          if piece.tool == :blanket { <i class="foil"></i> } else { <Icon name={icons.pickaxe}/> }
          {piece.short_label()}
        </b>
        <small class="duty">{duty}</small>
      </button>
    }
  </div>
}
