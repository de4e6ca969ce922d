import browser
import ./rules/patch
import ./scene/land
import ./scene/relief { Relief }

fn paint(canvas: HTMLCanvasElement) {
  pen = canvas.get_context("2d") else return
  land.draw_mountainside(pen)
  land.draw_ice(pen, Relief(patch.lay_out(11).ice))
}

view Page() {
  <canvas
    width="1000"
    height="740"
    role="img"
    aria-label="The snow patch"
    on.mount={paint(element)}
  ></canvas>
}
