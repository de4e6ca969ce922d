// Shorthand for the canvas calls that the whole scene uses.
import browser
import math { tau }
import ./camera { Point }

pub type Pen = CanvasRenderingContext2D

// `path` is in SVG's notation.
pub fn fill(pen: Pen, color: Str, path: Str) {
  pen.fill_style = color
  pen.fill(Path2D(path))
}

pub fn line(pen: Pen, color: Str, width: F64, path: Str) {
  set_stroke(pen, color, width)
  pen.stroke(Path2D(path))
}

pub fn set_stroke(pen: Pen, color: Str, width: F64) {
  pen.stroke_style = color
  pen.line_width = width
  pen.line_cap = :round
  pen.line_join = :round
}

pub fn oval(pen: Pen, color: Str, x: F64, y: F64, radius_x: F64, radius_y: F64) {
  pen.fill_style = color
  pen.begin_path()
  pen.ellipse(x, y, radius_x, radius_y, 0, 0, tau)
  pen.fill()
}

// Draws with the origin moved to `point`, and then puts the pen's settings back.
pub fn at(pen: Pen, point: Point, draw: fn()) {
  pen.save()
  pen.translate(point.x, point.y)
  draw()
  pen.restore()
}

pub fn fade_down(pen: Pen, top: F64, bottom: F64, from: Str, to: Str) {
  gradient = pen.create_linear_gradient(0, top, 0, bottom)
  gradient.add_color_stop(0, from)
  gradient.add_color_stop(1, to)
  pen.fill_style = gradient
}
