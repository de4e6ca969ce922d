// The mountainside, which never changes, and the ice that lies on it.
import browser
import random { Rng }
import ./camera { Point, mix }
import ./paint { Pen, at, fade_down, fill, line, oval, set_stroke }
import ./relief { Relief }

// The ice is drawn as a stack of sheets, each this many centimeters thick.
const sheet_depth = 7.0
const sheet_count = 21

// These outlines are the same in summer and in winter.
pub const far_peaks = "M0 84 L58 52 96 66 168 24 226 68 268 54 340 88 430 62 500 80 590 52 660 82 742 44 790 60 868 18 930 62 1000 46 V160 H0Z"

pub const peak_shadows =
  "M168 24 L226 68 268 54 340 88 300 130 190 130 176 70Z M868 18 L930 62 1000 46 V150 H900 L876 70Z"

pub const foothills =
  "M0 118 L70 92 150 106 250 86 380 104 640 100 800 88 890 104 950 90 1000 104 V170 H0Z"

pub const hillside = "M0 150 Q90 112 210 112 T470 100 T760 108 T1000 140 V740 H0Z"
pub const riverbank = "M0 708 Q120 694 250 704 T500 706 T760 702 T1000 706"

pub fn draw_mountainside(pen: Pen) {
  draw_peaks(pen)
  fade_down(pen, 100.0, 700.0, "#7d7a78", "#57524b")
  pen.fill(Path2D(hillside))

  var rng = random.new(7)
  for _ in 0..70 { draw_moss(pen, edit rng) }
  for i in 0..1500 {
    draw_stone(pen, mix(148.0, 712.0, F64(i) / 1500.0), edit rng)
  }

  draw_river(pen)
  at(pen, Point { x: 42.0, y: 182.0 }, () => draw_tent(pen, "#f0a330", "#c4741b"))
  at(pen, Point { x: 86.0, y: 152.0 }, () => draw_tent(pen, "#e2583a", "#a93722"))
}

fn draw_peaks(pen: Pen) {
  fade_down(pen, 20.0, 130.0, "#7f96b5", "#bfd0de")
  pen.fill(Path2D(far_peaks))
  fill(
    pen,
    "#f2f6fa",
    "M168 24 L200 48 182 44 172 56 160 42 134 44Z M868 18 L904 44 884 39 874 52 860 38 828 40Z",
  )
  fill(
    pen,
    "#f2f6fa",
    "M742 44 L768 53 748 54 738 61 716 56Z M590 52 L614 62 594 61 584 68 562 61Z",
  )
  fill(pen, "#3d527322", peak_shadows)
  fill(pen, "#6f8195", foothills)
}

fn draw_moss(pen: Pen, edit rng: Rng) {
  (x, y) = (rng.float() * camera.width, mix(170.0, 700.0, rng.float()))
  color = if rng.chance(0.6) { "#7f8a4630" } else { "#a8763c26" }
  for _ in 0..7 {
    size = mix(8.0, 30.0, rng.float())
    oval(pen, color, x + rng.normal() * 18.0, y + rng.normal() * 6.0, size, size * 0.45)
  }
}

fn draw_stone(pen: Pen, y: F64, edit rng: Rng) {
  size = (0.16 + rng.float().powi(9)) * mix(0.7, 1.3, y / camera.height)
  (hue, light) = (20 + rng.below(30), 36 + rng.below(16))
  (stretch, turn) = (mix(0.8, 1.5, rng.float()), rng.normal() * 0.25)
  at(pen, Point { x: rng.float() * camera.width, y }, () => {
    pen.scale(size * stretch, size)
    oval(pen, "#1d1b1a40", 3.0, 5.0, 12.0, 5.0)
    pen.rotate(turn)
    fill(pen, "hsl({hue} 6% {light - 7}%)", "M-10 2 L-7 -5 2 -8 9 -3 10 4 1 7Z")
    fill(pen, "hsl({hue} 7% {light + 5}%)", "M-10 2 L-7 -5 2 -8 9 -3 1 1Z")
  })
}

fn draw_river(pen: Pen) {
  line(pen, "#3b3834", 10.0, riverbank)
  fade_down(pen, 700.0, 740.0, "#58b4c9", "#23708f")
  pen.fill(Path2D("{riverbank} V740 H0Z"))
  line(pen, "#d9f3f7aa", 1.5, riverbank)
}

fn draw_tent(pen: Pen, sunny: Str, shady: Str) {
  oval(pen, "#1d1b1a44", 6.0, 1.0, 32.0, 5.0)
  fill(pen, shady, "M-8 -26 L16 -24 30 -1 8 2Z")
  fill(pen, sunny, "M-26 1 L-8 -26 8 2Z")
  fill(pen, "#3a2417", "M-14 1 L-8 -17 -3 2Z")
}

pub fn draw_ice(pen: Pen, relief: Relief) {
  for sheet in 0..sheet_count {
    depth = 0.5 + F64(sheet) * sheet_depth
    shape = outline(relief, depth)
    if sheet == 0 {
      // The ground is wet where the ice has just left it.
      set_stroke(pen, "#1c222a38", 22.0)
      pen.stroke(shape)
    }

    draw_sheet(pen, shape, min(1.0, depth / 130.0).pow(0.6))
  }
}

// The oldest ice is at the bottom, and it's darker and bluer than the snow above it.
fn draw_sheet(pen: Pen, shape: Path2D, freshness: F64) {
  thickness = sheet_depth * camera.lift
  pen.fill_style = "#1d4e7a14"
  at(pen, Point { x: 5.0, y: thickness + 3.0 }, () => pen.fill(shape))
  pen.fill_style = "hsl(203 {mix(40.0, 60.0, freshness)}% {mix(50.0, 77.0, freshness)}%)"
  at(pen, Point { x: 0.0, y: thickness }, () => pen.fill(shape))
  pen.fill_style = "hsl(198 {mix(34.0, 66.0, freshness)}% {mix(76.0, 97.0, freshness)}%)"
  pen.fill(shape)
  set_stroke(pen, "#ffffff80", 0.8)
  pen.stroke(shape)
}

fn outline(relief: Relief, depth: F64) -> Path2D {
  shape = Path2D()
  for contour in relief.contours(depth) {
    points = contour.map(point => camera.project(point.x, point.y, depth))
    start = points[points.size - 1].toward(points[0], 0.5)
    shape.move_to(start.x, start.y)
    for i, point in points {
      end = point.toward(points[(i + 1) % points.size], 0.5)
      shape.quadratic_curve_to(point.x, point.y, end.x, end.y)
    }
  }

  shape
}
