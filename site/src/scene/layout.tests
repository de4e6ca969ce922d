import ../rules/journal
import ../rules/patch
import ../rules/samples { aimless_expedition, aimless_week }
import ../rules/schedule { GameKind }

// The start of each shift of an aimless game.
fn shifts_of(number: Int, kind: GameKind) -> List<Season> {
  var week = patch.lay_out(number, kind), shifts = List<Season>()
  for move in if kind == :week { aimless_week(number) } else { aimless_expedition(number) } {
    was = copy week
    week = journal.replay(week, [move])
    if week.shift > was.shift { shifts.push(was) }
  }

  shifts
}

fn expect_readable(week: Season, standing: [Flag]) {
  expect standing.map(flag => flag.index).sorted() == outlook.in_sight(week)
  for flag in standing {
    box = flag.box
    for x in [F64(box.left), flag.center().x, F64(box.right - 1)] {
      for y in [F64(box.top), flag.center().y, F64(box.bottom - 1)] {
        expect 0.0 <= x < camera.width and 0.0 <= y < camera.height
        expect standing.count(other => other.box.has(Point { x, y })) == 1
      }
    }
  }
}

test "every find in sight has a flag in the picture that no other flag covers, at any size" {
  set_time_limit(120s)
  (number, kind) = (each(1..=30), each(GameKind.week, GameKind.expedition))
  for week in shifts_of(number, kind) {
    for zoom in [zoom_for(1280), zoom_for(380 + 10 * number), zoom_for(374)] {
      expect_readable(week, flags(week, outlook.forecast(week), zoom))
    }
  }
}
