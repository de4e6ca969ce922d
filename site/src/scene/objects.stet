// Draws an object a part at a time, since each part thaws and decays by itself.
import browser
import math { tau }
import ../rules/find { Find }
import ./artwork { Mark }
import ./paint { Pen, fill, line, set_stroke }

pub const part_length = 50.0

// The middle of a part, along the object's own x axis.
pub fn part_x(found: Find, index: Int) -> F64 {
  (F64(index) + 0.5 - F64(found.parts.size) / 2.0) * part_length
}

pub fn draw_whole(pen: Pen, found: Find) {
  for index in 0..found.parts.size { draw_part(pen, found, index) }
}

// Decay dulls a part and eats holes in it.
pub fn draw_part(pen: Pen, found: Find, index: Int) {
  damage = 1.0 - F64(found.parts[index].condition) / 100.0
  marks = artwork.marks(found.kind)
  pen.save()
  pen.clip(window_on(part_x(found, index), damage), :evenodd)
  for mark in marks { draw_mark(pen, mark) }
  draw_mark(pen, tinted(marks[0], "rgb(58 54 44 / {damage * 0.7})"))
  pen.restore()
}

pub fn draw_silhouette(pen: Pen, found: Find, index: Int, color: Str) {
  pen.save()
  pen.clip(window_on(part_x(found, index), 0.0), :evenodd)
  draw_mark(pen, tinted(artwork.marks(found.kind)[0], color))
  pen.restore()
}

fn window_on(x: F64, damage: F64) -> Path2D {
  path = Path2D()
  path.rect(x - part_length / 2.0 - 0.2, -40, part_length + 0.4, 80)
  for hole in 0..(damage * 16.0).to_int_clamped() {
    (hole_x, hole_y) = (x - 20.0 + F64(hole * 17 % 41), F64((hole * 23 + 13) % 33) - 16.0)
    radius = 1.0 + damage * F64(2 + hole % 3)
    path.move_to(hole_x + radius, hole_y)
    path.ellipse(hole_x, hole_y, radius, radius * 0.7, 0, 0, tau)
  }

  path
}

fn tinted(mark: Mark, color: Str) -> Mark {
  match mark {
    :shape(_, path) => :shape(color, path)
    :thread(_, width, path) | :stitches(_, width, path) => :thread(color, width, path)
  }
}

fn draw_mark(pen: Pen, mark: Mark) {
  match mark {
    :shape(color, path) => fill(pen, color, path)
    :thread(color, width, path) => line(pen, color, width, path)
    :stitches(color, width, path) => {
      pen.save()
      set_stroke(pen, color, width)
      pen.line_cap = :butt
      pen.set_line_dash([2.2, 2.2])
      pen.stroke(Path2D(path))
      pen.restore()
    }
  }
}
