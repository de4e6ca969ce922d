// The survey flags, which number the finds and warn of what the shift will do to them.
import browser
import ../rules/outlook { Stage, Threat }
import ../rules/season { Season }
import ./camera { Point }
import ./finds { Pose }
import ./paint { Pen, at, fill, line, oval, set_stroke }

const alarm = "#c8321c"

table color(stage: Stage) -> Str {
  :emerging => "#f2c66d"
  :free     => "#8fdcb0"
  else      => "#a9c3d8"
}

pub fn draw_flags(pen: Pen, week: Season, forecast: Season, selected: Int?) {
  // On a small screen the flags are drawn larger, so that they can still be read.
  size = (700.0 / F64(max(1, pen.canvas.client_width))).clamp(1.0, 1.6)
  for index in outlook.in_sight(week) {
    (found, later) = (week.finds[index], forecast.finds[index])
    pose = finds.pose(found, week.ice)
    threat = outlook.threat(found, later)
    if selected == index { draw_selection(pen, pose) }
    if threat is some(:wash | :loss(:swept_away)) {
      draw_arrow(pen, pose.middle(), finds.destination(later, week.ice).middle())
    }

    at(pen, Point { x: pose.head.x - 24.0, y: pose.head.y - 28.0 }, () => {
      pen.scale(size, size)
      pen.font = "700 13px sans-serif"
      if threat is some(coming) { draw_warning(pen, coming) }
      draw_number(pen, index + 1, outlook.stage(week, found))
    })
  }
}

fn draw_number(pen: Pen, number: Int, stage: Stage) {
  oval(pen, "#10202e", 0.0, 0.0, 12.0, 12.0)
  oval(pen, color(stage), 0.0, 0.0, 10.5, 10.5)
  pen.fill_style = "#10202e"
  pen.text_align = :center
  pen.fill_text("{number}", 0, 4.6)
}

fn draw_warning(pen: Pen, threat: Threat) {
  text: Text = match threat {
    :decay(damage) => "−{damage}%"
    :wash => "will slide"
    :loss(_) => "will be lost"
  }

  pen.fill_style = if threat is :decay(_) { "#10202ed0" } else { alarm }
  pen.begin_path()
  pen.round_rect(0, -10, pen.measure_text(text).width + 23.0, 20, 10)
  pen.fill()
  pen.fill_style = "#fff"
  pen.fill_text(text, 15, 4.6)
}

fn draw_selection(pen: Pen, pose: Pose) {
  reach = pose.head.distance(pose.tail) / 2.0 + 30.0
  at(pen, pose.middle(), () => {
    pen.rotate(pose.head.bearing(pose.tail))
    pen.begin_path()
    pen.round_rect(-reach, -29, 2.0 * reach, 58, 22)
    for (ink, width) in [("#ffffffd0", 5.0), ("#17405f", 2.0)] {
      set_stroke(pen, ink, width)
      pen.stroke()
    }
  })
}

fn draw_arrow(pen: Pen, from: Point, to: Point) {
  at(pen, to, () => {
    pen.rotate(from.bearing(to))
    fill(pen, alarm, "M2 0 L-16 -9 -16 9Z")
    pen.set_line_dash([6.0, 8.0])
    line(pen, alarm, 3.5, "M-14 0 H{16.0 - from.distance(to)}")
  })
}
