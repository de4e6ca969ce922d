import ../rules/patch
import ../rules/samples { aimless_expedition, aimless_week, idle_week }
import ../rules/schedule { GameKind }
import ../rules/season { replay }

// The start of each shift of an aimless game.
fn shifts_of(number: Int, kind: GameKind) -> List<Season> {
  var season = patch.lay_out(number, kind), shifts = List<Season>()
  for move in if kind == :week { aimless_week(number) } else { aimless_expedition(number) } {
    was = copy season
    season = season.after(move)
    if season.shift > was.shift { shifts.push(was) }
  }

  shifts
}

fn expect_readable(season: Season, standing: [Flag]) {
  expect standing.map(flag => flag.index).sorted() == outlook.in_sight(season)
  for flag in standing {
    box = flag.box
    for x in [F64(box.left), flag.center().x, F64(box.right - 1)] {
      for y in [F64(box.top), flag.center().y, F64(box.bottom - 1)] {
        expect 0.0 <= x < camera.width and 0.0 <= y < camera.height
        expect standing.count(other => other.box.has(Point { x, y })) == 1
      }
    }
  }
}

// A flag is beside its find's first part, or else is tied to a part by a pin that shows.
fn expect_plain_owners(season: Season, standing: [Flag]) {
  for flag in standing {
    parts = season.finds[flag.index].place().map(cell => camera.cell_center(cell, season.ice))
    if flag.pin is some(pin) {
      expect parts.has(pin) and flag.center().distance(pin) < 220.0
      expect not standing.any(other => other.box.has(pin))
    } else {
      expect flag.center().distance(Point { x: parts[0].x - 24.0, y: parts[0].y - 28.0 }) < 1.0
    }
  }
}

test "every find in sight has a flag in the picture that no other flag covers, at any size" {
  set_time_limit(120s)
  (number, kind) = (each(1..=30), each(GameKind.week, GameKind.expedition))
  for season in shifts_of(number, kind) {
    for zoom in [zoom_for(1280), zoom_for(380 + 10 * number), zoom_for(374)] {
      standing = flags(season, outlook.forecast(season), zoom)
      expect_readable(season, standing)
      expect_plain_owners(season, standing)
    }
  }
}

fn after_idling(number: Int, shifts: Int) -> Season {
  replay(patch.lay_out(number), idle_week(shifts))
}

test "only the flags that have to move do, and the knife's is pinned to its blade" {
  season = after_idling(405, 6)
  strung = flags(season, outlook.forecast(season), 100).filter(flag => flag.pin is not none)
  expect strung.map(flag => flag.index + 1).sorted() == [1, 6]
  for flag in strung {
    expect flag.pin == finds.pose(season.finds[flag.index], season.ice).tail
  }
}

test "a flag gives way if it would hide all of a find whose own flag has to move" {
  season = after_idling(16, 7)
  expect_plain_owners(season, flags(season, outlook.forecast(season), 160))
}

test "there's room for fifteen of the widest flags, even if their finds lie in one corner" {
  (column, row) = each((0, 0), (14, 0), (7, 5), (14, 11))
  var season = samples.on_level_ice(List.filled(15, samples.lying(:knife, column, row, [0, 0])))
  var later = copy season
  samples.end_shifts(edit later, 14)
  standing = flags(season, later, 160)
  expect standing.size == 15 and standing.all(flag => flag.threat is some(:loss(_)))
  expect_readable(season, standing)
}
