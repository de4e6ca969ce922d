// The canvas that shows the slope.
import browser
import ../game
import ../rules/thaw { Thaw }
import ../scene/scene { Frame, Scene }

live shown = game.before else game.week
live melt: Thaw? = if @shown.is_over() { none } else { @shown.coming_thaw() }

fn animate(canvas: HTMLCanvasElement) {
  var picture = Scene.on(canvas) else return
  calm = window.match_media("(prefers-reduced-motion: reduce)")
  var shift = game.week.shift, changed_at = 0.0
  loop {
    now = await Window.next_frame()
    if shift != game.week.shift { (shift, changed_at) = (game.week.shift, now) }
    is_still = game.before is none or calm.matches
    picture.draw(Frame {
      before: @shown,
      after: game.week,
      progress: if is_still {
        1.0
      } else {
        min(1.0, (now - changed_at) / F64(game.shift_time.ms()))
      },
      melt: @melt,
      seconds: if calm.matches { 0.0 } else { now / 1000.0 },
    })
  }
}

pub view Slope() {
  <canvas
    id="slope"
    width="1000"
    height="740"
    role="img"
    aria-label="The snow patch"
    on.mount={await animate(element)}
  ></canvas>
}
