import ./rules/patch

test "the advice doesn't ask for a find to be dug into the river" {
  week = patch.lay_out(7)
  var dug = copy week
  dug.play(outlook.send(week, :digger, week.finds[0]) else panic("no digger will go"))
  expect outlook.forecast(dug).finds[0].fate == :lost(:swept_away)
  expect (for_now(week) else "").starts_with("Photograph a find")
}
