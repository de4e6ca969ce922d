import ./rules/samples { end_shifts, lying, on_level_ice }

fn news_of_next_shift(edit week: Season) -> List<Text> {
  before = copy week
  week.play(:end_shift)
  news(before, week)
}

test "each loss is reported once, with its own cause" {
  var week = on_level_ice([
    lying(:red_mitten, 6, 0, [0, 150]),
    lying(:knife, 9, 0, [0, 0]),
    lying(:left_sandal, 12, 11, [0, 0]),
  ])
  var reports = List<Text>()
  while not week.is_over() { reports.append(news_of_next_shift(edit week)) }
  expect reports == [
    "The left sandal was swept into the river.",
    "The red mitten rotted away.",
    "The knife was left loose in the storm.",
  ]
}

test "the last shift threatens what's loose, but not what's frozen in or already lost" {
  var week = on_level_ice([
    lying(:knife, 9, 0, [0, 0]),
    lying(:rope, 3, 0, [150, 150]),
    lying(:red_mitten, 6, 0, [0, 150]),
  ])
  end_shifts(edit week, 13)
  later = outlook.forecast(week)
  warnings = [0, 1, 2].map(i => outlook.threat(week.finds[i], later.finds[i]).map(warning) else "")
  expect warnings == ["Will blow away", "", ""]
}
