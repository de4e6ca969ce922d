fn all_shifts(schedule: Schedule) -> List<Int> {
  List.filled_by(schedule.shift_count(), shift => shift)
}

fn forecast(schedule: Schedule, year: Int) -> Text {
  due = schedule.shifts_of(year).map(shift => schedule.weather(shift))
  due.map(today => "{today.sky.name} {today.degrees}").join(", ")
}

test "the patch's number sets the order of the summers, which have 20 shifts and 27 hours" {
  (number, order) = each((11, "wet bright gray"), (4, "gray wet bright"), (9999, "bright gray wet"))
  schedule = for_patch(number, :expedition)
  expect [0, 1, 2].filter_map(year => schedule.summer(year)).map(summer => summer.name).join(" ")
    == order
  hours = all_shifts(schedule).map(shift => Int(schedule.weather(shift).hours))
  expect hours == [2, 1, 2, 1, 2, 1, 0, 2, 1, 2, 1, 2, 1, 0, 2, 1, 2, 1, 2, 1]
  expect hours.size == 20 and hours.sum() == 27
}

test "each summer has its own weather, and the first two have a late summer" {
  schedule = for_patch(3, :expedition)
  expect forecast(schedule, 0) == "sun 3, sun 6, sun 4, sun 7, sun 4, sun 6, sun 22"
  expect forecast(schedule, 1) == "cloud 2, cloud 4, cloud 3, sun 5, cloud 2, cloud 4, sun 22"
  expect forecast(schedule, 2) == "cloud 3, rain 5, rain 4, rain 6, cloud 3, sun 5"
}

test "a storm ends each Wednesday afternoon and each late summer" {
  schedule = for_patch(each(1, 2, 3), :expedition)
  stormy = all_shifts(schedule).filter(shift => schedule.ending(shift) != :calm)
  expect stormy.map(
    shift => "{schedule.year(shift)} {schedule.shift_name(shift)} {schedule.ending(shift).name}"
  )
    == [
      "0 Wednesday afternoon storm",
      "0 Late summer storm",
      "1 Wednesday afternoon storm",
      "1 Late summer storm",
      "2 Wednesday afternoon last",
    ]
}

test "a week has the same weather on any patch, and no storm until its end" {
  schedule = for_patch(each(1, 2, 3), :week)
  expect schedule.shifts_of(0).map(shift => schedule.weather(shift)) == weather.week
  expect all_shifts(schedule).filter(shift => schedule.ending(shift) != :calm) == [13]
  expect schedule.shift_name(6) == "Thursday morning"
}
