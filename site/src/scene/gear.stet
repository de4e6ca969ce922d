// The blankets and the diggers.
import browser
import ../rules/grid { Layer, Plot }
import ../rules/kit { Piece }
import ./camera { Point }
import ./paint { Pen, at, fill, line, oval, set_stroke }

pub fn draw_blanket(pen: Pen, piece: Piece, plot: Plot, ice: Layer, seconds: F64) {
  sheet = "M-46 -38 Q0 -32 46 -38 Q43 0 49 38 Q0 33 -49 38 Q-43 0 -46 -38Z"
  at(pen, camera.plot_center(plot, ice), () => {
    foil = pen.create_linear_gradient(-50, -40, 50, 40)
    foil.add_color_stop(0, "#d9a441")
    foil.add_color_stop(0.45 + 0.15 * (seconds * 0.8 + F64(Int(piece))).sin(), "#fff3c4")
    foil.add_color_stop(1, "#c48a2c")

    // The foil is a little clear, so that nobody forgets what's under it.
    pen.global_alpha = 0.66
    pen.fill_style = foil
    pen.fill(Path2D(sheet))
    fill(pen, "#ffffff70", "M-46 -38 L-10 -8 -30 12Z M46 -38 L12 -4 2 -26Z M8 6 L49 38 -6 24Z")
    fill(pen, "#7a4d0c38", "M-49 38 L-10 -8 -6 24Z M46 -38 L30 10 12 -4Z M-46 -38 L2 -26 -10 -8Z")
    pen.global_alpha = 1
    line(pen, "#a8741f", 1.8, sheet)
    for (x, y) in [(-45.0, -37.0), (45.0, -37.0), (-47.0, 36.0), (47.0, 36.0)] {
      oval(pen, "#4e4a46", x, y, 7.0, 5.0)
      oval(pen, "#85807a", x - 1.0, y - 1.5, 4.5, 2.6)
    }

    pen.font = "700 13px sans-serif"
    pen.fill_style = "#6b450c"
    pen.fill_text(piece.short_label(), -36, 28)
  })
}

pub fn draw_digger(pen: Pen, piece: Piece, plot: Plot, ice: Layer, swing: F64) {
  (jacket, side) = if piece == :ingrid { ("#e2583a", 1.0) } else { ("#1f8f7a", -1.0) }
  at(pen, camera.plot_center(plot, ice), () => {
    pen.set_line_dash([7.0, 6.0])
    line(pen, jacket, 2.0, "M-48 -39 H48 L50 39 H-50Z")
    pen.set_line_dash(List<F64>())

    // They stand on opposite sides, so that both show when they share a plot.
    pen.scale(side * 1.15, 1.15)
    pen.translate(-38, -8)
    draw_figure(pen, jacket, swing)
  })
}

fn draw_figure(pen: Pen, jacket: Str, swing: F64) {
  oval(pen, "#10263838", 3.0, 1.0, 13.0, 4.0)
  line(pen, "#27313f", 4.6, "M-1 -14 L-5 -1 M1 -14 L6 -8 5 -1")
  line(pen, jacket, 11.0, "M0 -17 L3 -26")
  oval(pen, "#e6b48c", 6.0, -35.0, 4.6, 4.6)
  fill(pen, "#f2c66d", "M1 -36 Q5 -46 11 -37Z")
  pen.translate(3, -26)
  pen.rotate(swing)
  line(pen, "#6b4a2a", 2.0, "M8 6 L28 10")
  line(pen, "#48525e", 2.6, "M28 4 Q30 11 24 19")
  line(pen, jacket, 4.2, "M0 0 L6 6 13 7")
}
