fn all_shifts(plan: Schedule) -> List<Int> { List.filled_by(plan.shift_count(), shift => shift) }

fn forecast(plan: Schedule, year: Int) -> Text {
  due = plan.shifts_of(year).map(shift => plan.weather(shift))
  due.map(today => "{today.sky.name} {today.degrees}").join(", ")
}

test "the patch's number sets the order of the summers, which have 20 shifts and 27 hours" {
  (number, order) = each((11, "wet bright gray"), (4, "gray wet bright"), (9999, "bright gray wet"))
  plan = for_patch(number, :expedition)
  expect [0, 1, 2].filter_map(year => plan.summer(year)).map(summer => summer.name).join(" ")
    == order
  hours = all_shifts(plan).map(shift => Int(plan.weather(shift).hours))
  expect hours == [2, 1, 2, 1, 2, 1, 0, 2, 1, 2, 1, 2, 1, 0, 2, 1, 2, 1, 2, 1]
  expect hours.size == 20 and hours.sum() == 27
}

test "each summer has its own weather, and the first two have a late summer" {
  plan = for_patch(3, :expedition)
  expect forecast(plan, 0) == "sun 3, sun 6, sun 4, sun 7, sun 4, sun 6, sun 22"
  expect forecast(plan, 1) == "cloud 2, cloud 4, cloud 3, sun 5, cloud 2, cloud 4, sun 22"
  expect forecast(plan, 2) == "cloud 3, rain 5, rain 4, rain 6, cloud 3, sun 5"
}

test "a storm ends each Wednesday afternoon and each late summer" {
  plan = for_patch(each(1, 2, 3), :expedition)
  stormy = all_shifts(plan).filter(shift => plan.ending(shift) != :calm)
  expect stormy.map(
    shift => "{plan.year(shift)} {plan.shift_name(shift)} {plan.ending(shift).name}"
  )
    == [
      "0 Wednesday afternoon storm",
      "0 Late summer storm",
      "1 Wednesday afternoon storm",
      "1 Late summer storm",
      "2 Wednesday afternoon last",
    ]
}

test "a week has the same weather on any patch, and no storm until its end" {
  plan = for_patch(each(1, 2, 3), :week)
  expect plan.shifts_of(0).map(shift => plan.weather(shift)) == weather.week
  expect all_shifts(plan).filter(shift => plan.ending(shift) != :calm) == [13]
  expect plan.shift_name(6) == "Thursday morning"
}
