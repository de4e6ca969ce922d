// The meltwater streams, and the river that they run into.
import browser
import ../rules/grid { Cell, Layer }
import ../rules/thaw { Thaw }
import ./camera { Point }
import ./paint { Pen, line, set_stroke }

// A stream is drawn wider for each of these flows that it reaches.
const grades: List<Int> = [24, 45, 70, 120, 220, 400]

pub fn draw_streams(pen: Pen, melt: Thaw, ice: Layer, seconds: F64) {
  paths = grades.map(_ => Path2D())
  for cell in grid.cells {
    grade = grades.find_last_where(least => melt.flow.at(cell) >= least) else continue
    trace_reach(paths[grade], cell, melt.surface, ice)
  }

  for grade, path in paths {
    set_stroke(pen, "hsl({194 + grade * 2} 72% {68 - grade * 4}%)", 1.4 + F64(grade) * 1.9)
    pen.stroke(path)
  }

  pen.save()
  pen.set_line_dash([4.0, 17.5])
  for grade, path in paths {
    pen.line_dash_offset = -seconds * (16.0 + F64(grade) * 9.0)
    set_stroke(pen, "#ffffffb0", 0.9 + F64(grade) * 0.3)
    pen.stroke(path)
  }

  pen.restore()
}

// Each reach curves between the midpoints of two steps, so tributaries join without a corner.
fn trace_reach(path: Path2D, cell: Cell, surface: Layer, ice: Layer) {
  next = thaw.outlet(cell, surface) else return
  bend = bed(next, ice)
  start = bed(cell, ice).toward(bend, 0.5)
  mouth = Point { x: bend.x + 8.0, y: 712.0 }
  end = thaw.outlet(next, surface).map(after => bend.toward(bed(after, ice), 0.5)) else mouth
  path.move_to(start.x, start.y)
  path.quadratic_curve_to(bend.x, bend.y, end.x, end.y)
}

fn bed(cell: Cell, ice: Layer) -> Point {
  center = camera.cell_center(cell, ice)
  Point { ..center, x: center.x + 7.0 * (F64(cell.row) * 2.4 + F64(cell.column) * 1.7).sin() }
}

pub fn draw_ripples(pen: Pen, seconds: F64) {
  pen.save()
  pen.set_line_dash([26.0, 70.0, 9.0, 44.0])
  pen.line_dash_offset = -seconds * 46.0
  line(
    pen,
    "#ffffff60",
    1.6,
    "M0 717 Q250 710 500 717 T1000 716 M-60 730 Q250 735 500 728 T1000 731",
  )
  pen.restore()
}
