// The survey flags, which number the finds and warn of what the shift will do to them.
import browser
import ../rules/outlook { Stage, Threat }
import ../rules/season { Season }
import ./camera { Point }
import ./finds { Pose }
import ./layout { Flag }
import ./paint { Pen, at, fill, line, oval, set_stroke }

const alarm = "#c8321c"

table color(stage: Stage) -> Str {
  :emerging => "#f2c66d"
  :free     => "#8fdcb0"
  else      => "#a9c3d8"
}

pub fn draw_flags(pen: Pen, flags: [Flag], season: Season, forecast: Season, selected: Int?) {
  for flag in flags {
    pose = finds.pose(season.finds[flag.index], season.ice)
    if selected == flag.index { draw_selection(pen, pose) }
    if flag.threat is some(:wash | :loss(:swept_away)) {
      end = finds.destination(forecast.finds[flag.index], season.ice)
      draw_arrow(pen, pose.middle(), end.middle())
    }
  }

  // The flags go on last, so that no ring, arrow or string is drawn over one.
  for flag in flags {
    draw_string(pen, flag, outlook.stage(season, season.finds[flag.index]))
  }

  for flag in flags {
    at(pen, flag.center(), () => {
      pen.scale(F64(flag.zoom) / 100.0, F64(flag.zoom) / 100.0)
      pen.font = "700 13px sans-serif"
      if flag.threat is some(coming) { draw_warning(pen, coming) }
      draw_number(pen, flag.index + 1, outlook.stage(season, season.finds[flag.index]))
    })
  }
}

fn draw_string(pen: Pen, flag: Flag, stage: Stage) {
  pin = flag.pin else return
  (start, size) = (flag.center(), F64(flag.zoom) / 100.0)
  for (ink, width) in [("#10202e", 4.4), (color(stage), 2.0)] {
    line(pen, ink, width * size, "M{start.x} {start.y} L{pin.x} {pin.y}")
    oval(pen, ink, pin.x, pin.y, (width / 2.0 + 3.0) * size, (width / 2.0 + 3.0) * size)
  }
}

fn draw_number(pen: Pen, number: Int, stage: Stage) {
  radius = F64(layout.radius)
  oval(pen, "#10202e", 0.0, 0.0, radius, radius)
  oval(pen, color(stage), 0.0, 0.0, radius - 1.5, radius - 1.5)
  pen.fill_style = "#10202e"
  pen.text_align = :center
  pen.fill_text("{number}", 0, 4.6)
}

fn draw_warning(pen: Pen, threat: Threat) {
  (text, width) = layout.warning(threat)
  pen.fill_style = if threat is :decay(_) { "#10202ed0" } else { alarm }
  pen.begin_path()
  pen.round_rect(0, -10, width + layout.padding, 20, 10)
  pen.fill()
  pen.fill_style = "#fff"
  pen.fill_text(text, 15, 4.6, max_width: width)
}

fn draw_selection(pen: Pen, pose: Pose) {
  reach = pose.head.distance(pose.tail) / 2.0 + 30.0
  at(pen, pose.middle(), () => {
    pen.rotate(pose.head.bearing(pose.tail))
    pen.begin_path()
    pen.round_rect(-reach, -29, 2.0 * reach, 58, 22)
    for (ink, width) in [("#ffffffd0", 5.0), ("#17405f", 2.0)] {
      set_stroke(pen, ink, width)
      pen.stroke()
    }
  })
}

fn draw_arrow(pen: Pen, from: Point, to: Point) {
  at(pen, to, () => {
    pen.rotate(from.bearing(to))
    fill(pen, alarm, "M2 0 L-16 -9 -16 9Z")
    pen.set_line_dash([6.0, 8.0])
    line(pen, alarm, 3.5, "M-14 0 H{16.0 - from.distance(to)}")
  })
}
