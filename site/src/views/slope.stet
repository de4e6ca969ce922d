// The canvas that shows the slope.
import browser
import ../game
import ../hand
import ../presses
import ../rules/thaw { Thaw }
import ../scene/camera { Point }
import ../scene/layout { Flag, Zoom }
import ../scene/picking
import ../scene/scene { Frame, Scene }

live shown = game.before else hand.planned
live melt: Thaw? = if @shown.is_under_way() { @shown.coming_thaw() } else { none }

var zoom: Zoom = 100
var is_still = true

// There are no flags while a shift plays out.
live flags: List<Flag> = if @is_still {
  layout.flags(game.season, hand.forecast, @zoom)
} else {
  []
}

fn animate(canvas: HTMLCanvasElement) {
  var picture = Scene.on(canvas) else return
  calm = window.match_media("(prefers-reduced-motion: reduce)")
  var shift = game.season.shift, changed_at = 0.0
  loop {
    now = await Window.next_frame()
    if shift != game.season.shift { (shift, changed_at) = (game.season.shift, now) }
    @is_still = game.before is none or calm.matches
    @zoom = layout.zoom_for(canvas.client_width)
    picture.draw(Frame {
      before: @shown,
      after: game.season,
      forecast: hand.forecast,
      flags: @flags,
      selected: game.selected,
      progress: if @is_still {
        1.0
      } else {
        min(1.0, (now - changed_at) / F64(game.shift_time.ms()))
      },
      melt: @melt,
      seconds: if calm.matches { 0.0 } else { now / 1000.0 },
    })
  }
}

pub view Slope() {
  var pointer = Point { x: 0.0, y: 0.0 }

  <canvas
    id="slope"
    width="1000"
    height="740"
    role="img"
    aria-label="The snow patch"
    class.over-find={picking.find_at(@pointer, game.season, @flags) is not none}
    class.over-piece={picking.piece_at(@pointer, game.season) is not none}
    class.holding={hand.held is not none}
    on.pointerdown={presses.start_on_slope(event)}
    on.pointermove={
      @pointer = presses.point_on_slope(event)
      presses.move_on_slope(event)
    }
    on.pointerup={presses.end_on_slope(event, @flags)}
    on.pointerleave={presses.leave_slope()}
    on.pointercancel={presses.cancel_on_slope()}
    on.contextmenu={presses.cancel_on_slope()}
    on.mount={await animate(element)}
  ></canvas>
}
