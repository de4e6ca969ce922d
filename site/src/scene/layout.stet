// Where each find's flag stands in the picture.
import ../rules/find { Find }
import ../rules/outlook { Threat }
import ../rules/season { Season }
import ./camera { Point }
import ./finds

// In a flag of the usual size, this is the radius of its number, and the room around its warning.
pub const radius = 12
pub const padding = 23

// How large the flags are drawn, in percent.
pub type Zoom = Int where 100 <= it <= 160

// On a small screen the flags are drawn larger, so that they can still be read.
pub fn zoom_for(shown_width: Int) -> Zoom { (70_000 / max(1, shown_width)).clamp(100, 160) }

pub data Box { left: Int, top: Int, right: Int, bottom: Int }

pub fn Box.has(self, point: Point) -> Bool {
  @left <= point.x.floor().to_int_clamped() < @right
    and @top <= point.y.floor().to_int_clamped() < @bottom
}

pub fn Box.overlaps(self, other: Box) -> Bool {
  @left < other.right and other.left < @right and @top < other.bottom and other.top < @bottom
}

// `index` is its find's. Its number fills the left end of `box`, and any warning has the rest. If
// it has had to move, a string runs from the number to a `pin` on the find.
pub data Flag { index: Int, threat: Threat?, zoom: Zoom, box: Box, pin: Point? = none }

// The middle of its number.
pub fn Flag.center(self) -> Point {
  half = F64(@box.bottom - @box.top) / 2.0
  Point { x: F64(@box.left) + half, y: F64(@box.top) + half }
}

// A warning's words, and the width that they're given, whatever the browser's font.
pub fn warning(threat: Threat) -> (Text, Int) {
  match threat {
    :decay(damage) => ("−{damage}%", if damage < 10 { 27 } else { 34 })
    :wash => ("will slide", 56)
    :loss(_) => ("will be lost", 68)
  }
}

// Every flag is wholly inside the picture, and no point is under two of them.
pub spec fn are_readable(flags: [Flag]) -> Bool {
  every i, flag in flags {
    0 <= flag.box.left
      and flag.box.right <= 1000
      and 0 <= flag.box.top
      and flag.box.bottom <= 740
      and every j in 0..i { are_apart(flag.box, flags[j].box) }
  }
}

spec fn are_apart(a: Box, b: Box) -> Bool {
  a.right <= b.left or b.right <= a.left or a.bottom <= b.top or b.bottom <= a.top
}

spec fn tally(flags: [Flag], index: Int) -> Int { flags.count(flag => flag.index == index) }

pub fn flags(season: Season, forecast: Season, zoom: Zoom) -> List<Flag> {
  // Each find in sight has one flag, and no other has any.
  claim every index: Int {
    tally(result, index) == outlook.in_sight(season).count(i => i == index)
  }

  claim are_readable(result)

  // Those that can stay go first, so that they don't lose their places to those that move.
  var standing = List<Flag>(), crowded = List<Flag>()
  in_sight = outlook.in_sight(season)
  for done, index in in_sight {
    invariant are_readable(standing)
    invariant every n: Int {
      tally(standing, n) + tally(crowded, n) == in_sight[..done].count(i => i == n)
    }

    flag = usual_flag(season, forecast, index, zoom)
    start = season.finds[index].place()[0]
    is_plain = not others(season, index).any(other => other.place()[0] == start)
    if is_plain and has_room(flag.box, standing) { standing.push(flag) } else { crowded.push(flag) }
  }

  while crowded.pop() is some(flag) {
    invariant are_readable(standing)
    invariant every n: Int {
      tally(standing, n) + tally(crowded, n) == in_sight.count(i => i == n)
    }

    pin = pin_for(season, flag.index, standing)

    // A flag that would hide the pin gives way, unless it has moved already.
    hider = standing.find_where(other => other.pin is none and other.box.has(pin))
    if hider is some(position) { crowded.push(standing.remove(position)) }
    standing.push(moved(flag, pin, standing, season))
  }

  standing
}

const picture = Box {
  left: 0,
  top: 0,
  right: camera.width.to_int_clamped(),
  bottom: camera.height.to_int_clamped(),
}

fn has_room(box: Box, standing: [Flag]) -> Bool {
  picture.left <= box.left
    and box.right <= picture.right
    and picture.top <= box.top
    and box.bottom <= picture.bottom
    and not standing.any(flag => flag.box.overlaps(box))
}

// A flag usually stands just above and to the left of its find's first part.
fn usual_flag(season: Season, forecast: Season, index: Int, zoom: Zoom) -> Flag {
  threat = outlook.threat(season.finds[index], forecast.finds[index])
  head = finds.pose(season.finds[index], season.ice).head
  (x, y) = (head.x.round().to_int_clamped() - 24, head.y.round().to_int_clamped() - 28)
  length = if threat is some(coming) { warning(coming).1 + padding } else { radius }
  (half, reach) = ((radius * zoom).ceil_div(100), (length * zoom).ceil_div(100))
  box = Box { left: x - half, top: y - half, right: x + reach, bottom: y + half }
  Flag { index, threat, zoom, box }
}

fn others(season: Season, index: Int) -> List<Find> {
  outlook.in_sight(season).filter(other => other != index).map(other => season.finds[other])
}

// It's best on a part that has its square to itself, and then on one that no flag covers.
fn pin_for(season: Season, index: Int, standing: [Flag]) -> Point {
  taken = others(season, index).flat_map(other => other.place())
  best = season.finds[index].place().min_by(
    cell => (
      taken.has(cell),
      standing.any(flag => flag.box.has(camera.cell_center(cell, season.ice))),
    )
  )
  camera.cell_center(best else panic("a find has no parts"), season.ice)
}

// A flag that moves goes to one of the points of a lattice with this spacing. The widest flag
// blocks at most 68 of them, so fourteen others can't block all 1,512 that it could use.
const spacing = 20

// It's only worth weighing this many of the nearest places.
const shortlist = 120

fn moved(flag: Flag, pin: Point, standing: [Flag], season: Season) -> Flag {
  claim result.index == flag.index and has_room(result.box, standing)

  (width, height) = (flag.box.right - flag.box.left, flag.box.bottom - flag.box.top)
  var places = List<Flag>()
  for top in 0..picture.bottom by spacing {
    for left in 0..picture.right by spacing {
      box = Box { left, top, right: left + width, bottom: top + height }
      if has_room(box, standing) { places.push(Flag { ..flag, box, pin }) }
    }
  }

  parts = outlook.in_sight(season)
    .flat_map(index => season.finds[index].place())
    .map(cell => camera.cell_center(cell, season.ice))
  places.sort_by(place => place.center().distance(pin).to_int_clamped())
  places.truncate(shortlist)
  places.min_by(place => awkwardness(place, pin, standing, parts))
    else panic("the picture has no room for a flag")
}

// A string should be short, but not too short to see, and in full view from end to end. The flag
// should keep off the finds too.
fn awkwardness(flag: Flag, pin: Point, standing: [Flag], parts: [Point]) -> Int {
  best_length = flag.box.bottom - flag.box.top + radius
  (flag.center().distance(pin).to_int_clamped() - best_length).abs()
    + 400 * Int(flag.box.has(pin))
    + 200 * standing.count(other => flag.passes_under(other) or other.passes_under(flag))
    + 80 * parts.count(part => flag.box.has(part))
}

// Whether this flag's string goes under the other flag.
fn Flag.passes_under(self, other: Flag) -> Bool {
  pin = @pin else return false
  [0.2, 0.4, 0.6, 0.8, 1.0].any(share => other.box.has(@center().toward(pin, share)))
}
