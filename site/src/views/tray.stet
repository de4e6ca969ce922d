// A button for each blanket and digger, which says where it is and picks it up.
import icons { Icon }
import ../game
import ../hand
import ../rules/kit { Piece }
import ../words

pub view Tray() {
  <div class="tray" role="group" aria-label="Blankets and diggers">
    for piece in Piece.all {
      duty = words.duty(hand.planned, piece)
      has_left = game.week.has_left(piece.tool)

      // A digger who has left is refused at the press, since a drag would bring no click.
      <button
        class="plain piece-{piece.name}"
        class.away={has_left}
        aria-label="Move {piece.label}"
        aria-description={duty}
        aria-pressed={hand.held == piece}
        on.pointerdown={if has_left and event.button == 0 { hand.toggle(piece) }}
        on.click={if not has_left or event.click_count == 0 { hand.toggle(piece) }}
      >
        <b>
          if piece.tool == :blanket { <i class="foil"></i> } else { <Icon name={icons.pickaxe}/> }
          {piece.short_label()}
        </b>
        <small class="duty">{duty}</small>
      </button>
    }
  </div>
}
