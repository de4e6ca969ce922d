import ../rules/patch
import ../rules/samples { aimless_week }
import ../rules/season { Season }

fn expect_a_steady_thaw(before: Season, after: Season) {
  var drawn = before.finds.map(found => found.parts.map(part => part.cover(before.ice)))
  for tenths in 0..=10 {
    ice = Layer.from(
      cell => (before.ice.at(cell) * (10 - tenths) + after.ice.at(cell) * tenths) / 10
    )
    progress = F64(tenths) / 10.0
    for i, was in before.finds {
      if was.fate is not none { continue }
      now = after.finds[i]
      covers = covers_midway(was, now, ice, progress)
      for part, cover in covers { expect cover <= drawn[i][part] }
      if slid(progress) > 0.0 and destination(now, ice) != pose(was, ice) {
        expect covers.sum() == 0
      }

      if tenths == 10 {
        expect covers == now.parts.map(part => part.cover(after.ice))
      }

      drawn[i] = covers
    }
  }
}

test "as a shift plays out, nothing is drawn freezing again or sliding through the ice" {
  set_time_limit(120s)
  number = each(1..=30)
  var season = patch.lay_out(number)
  for move in aimless_week(number) {
    before = copy season
    season = season.after(move)
    if move == :end_shift { expect_a_steady_thaw(before, season) }
  }
}
