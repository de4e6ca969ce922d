// The finds as they lie on the slope.
import browser
import ../rules/find { Find }
import ../rules/grid { Layer }
import ../rules/outlook { clear_depth }
import ./camera { Point, ease, mix }
import ./objects { part_length, part_x }
import ./paint { Pen, at, oval }

// Where the middles of an object's first and last parts are in the picture.
pub data Pose { head: Point, tail: Point }

pub fn pose(found: Find, ice: Layer) -> Pose {
  points = found.place().map(cell => camera.cell_center(cell, ice))
  Pose { head: points[0], tail: points[points.size - 1] }
}

pub fn Pose.middle(self) -> Point { @head.toward(@tail, 0.5) }

// Where a find is once the shift is over, which may be in the river.
pub fn destination(later: Find, ice: Layer) -> Pose {
  end = pose(later, ice)
  if later.fate != :lost(:swept_away) { return end }
  Pose {
    head: Point { x: end.head.x, y: 722.0 },
    tail: Point { x: end.head.x + end.head.distance(end.tail), y: 726.0 },
  }
}

// Draws a find `progress` of the way through a shift, in which it may slide or fade away.
pub fn draw_find(pen: Pen, was: Find, now: Find, ice: Layer, progress: F64) {
  if was.fate is not none { return }
  share = slid(progress)
  (from, to) = (pose(was, ice), destination(now, ice))
  (head, tail) = (from.head.toward(to.head, share), from.tail.toward(to.tail, share))
  at(pen, head.toward(tail, 0.5), () => {
    if now.fate is not none { pen.global_alpha = 1.0 - share * share }
    pen.rotate(head.bearing(tail))
    stretch = head.distance(tail) / (part_length * F64(was.parts.size - 1))
    pen.scale(stretch.clamp(0.75, 1.25), 0.95)
    draw_in_ice(pen, if share > 0.0 { now } else { was }, covers_midway(was, now, ice, progress))
  })
}

// The ice melts first, so a find only moves in the second half of a shift.
fn slid(progress: F64) -> F64 { ease(progress * 2.0 - 1.0) }

// The depth of ice to draw over each part, while a shift plays out.
fn covers_midway(was: Find, now: Find, ice: Layer, progress: F64) -> List<Int> {
  is_washed = now.place() != was.place() or now.fate == :lost(:swept_away)
  was.parts.map(part => if is_washed and slid(progress) > 0.0 { 0 } else { part.cover(ice) })
}

pub fn draw_in_ice(pen: Pen, found: Find, covers: [Int]) {
  if covers.all(cover => cover > clear_depth) { return }
  for index, cover in covers {
    if cover == 0 {
      at(
        pen,
        Point { x: 0.0, y: 3.0 },
        () => objects.draw_silhouette(pen, found, index, "#10263840"),
      )
      objects.draw_part(pen, found, index)
    } else {
      darkness = mix(0.42, 0.17, min(1.0, F64(cover) / 45.0))
      objects.draw_silhouette(pen, found, index, "rgb(38 84 122 / {darkness})")
    }
  }

  for index in 1..found.parts.size {
    if (covers[index - 1] == 0) != (covers[index] == 0) {
      draw_ice_lip(pen, part_x(found, index) - part_length / 2.0)
    }
  }
}

// A crust marks where the object goes into the ice.
fn draw_ice_lip(pen: Pen, x: F64) {
  for (color, spread) in [("#9cc6de", 1.2), ("#f3fafd", 0.0)] {
    for i in 0..7 {
      oval(
        pen,
        color,
        x + F64(i * 5 % 4) - 1.5,
        F64(i - 3) * 5.6,
        3.0 + F64(i % 2) + spread,
        4.0 + spread,
      )
    }
  }
}
