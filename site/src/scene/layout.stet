// Where each find's flag stands in the picture.
import ../rules/outlook { Threat }
import ../rules/season { Season }
import ./camera { Point }
import ./finds

// In a flag of the usual size, this is the radius of its number, and the room around its warning.
pub const radius = 12
pub const padding = 23

// How large the flags are drawn, in percent.
pub type Zoom = Int where 100 <= it <= 160

// On a small screen the flags are drawn larger, so that they can still be read.
pub fn zoom_for(shown_width: Int) -> Zoom { (70_000 / max(1, shown_width)).clamp(100, 160) }

pub data Box { left: Int, top: Int, right: Int, bottom: Int }

pub fn Box.has(self, point: Point) -> Bool {
  @left <= point.x.floor().to_int_clamped() < @right
    and @top <= point.y.floor().to_int_clamped() < @bottom
}

// `index` is its find's. Its number fills the left end of `box`, and any warning has the rest.
pub data Flag { index: Int, threat: Threat?, zoom: Zoom, box: Box }

// The middle of its number.
pub fn Flag.center(self) -> Point {
  half = F64(@box.bottom - @box.top) / 2.0
  Point { x: F64(@box.left) + half, y: F64(@box.top) + half }
}

// A warning's words, and the width that they're given, whatever the browser's font.
pub fn warning(threat: Threat) -> (Text, Int) {
  match threat {
    :decay(damage) => ("−{damage}%", if damage < 10 { 27 } else { 34 })
    :wash => ("will slide", 56)
    :loss(_) => ("will be lost", 68)
  }
}

// Every flag is wholly inside the picture, and no point is under two of them.
pub spec fn are_readable(flags: [Flag]) -> Bool {
  every i, flag in flags {
    0 <= flag.box.left
      and flag.box.right <= 1000
      and 0 <= flag.box.top
      and flag.box.bottom <= 740
      and every j in 0..i { are_apart(flag.box, flags[j].box) }
  }
}

spec fn are_apart(a: Box, b: Box) -> Bool {
  a.right <= b.left or b.right <= a.left or a.bottom <= b.top or b.bottom <= a.top
}

pub fn flags(week: Season, forecast: Season, zoom: Zoom) -> List<Flag> {
  // Each find in sight has one flag, and no other has any.
  claim is_permutation(result.map(flag => flag.index), outlook.in_sight(week))
  claim are_readable(result)

  outlook.in_sight(week).map(index => usual_flag(week, forecast, index, zoom))
}

// A flag usually stands just above and to the left of its find's first part.
fn usual_flag(week: Season, forecast: Season, index: Int, zoom: Zoom) -> Flag {
  threat = outlook.threat(week.finds[index], forecast.finds[index])
  head = finds.pose(week.finds[index], week.ice).head
  (x, y) = (head.x.round().to_int_clamped() - 24, head.y.round().to_int_clamped() - 28)
  length = if threat is some(coming) { warning(coming).1 + padding } else { radius }
  (half, reach) = ((radius * zoom).ceil_div(100), (length * zoom).ceil_div(100))
  box = Box { left: x - half, top: y - half, right: x + reach, bottom: y + half }
  Flag { index, threat, zoom, box }
}
