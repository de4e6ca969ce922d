import ./rules/grid { Plot }
import ./rules/samples { end_shifts, lying, on_level_ice }

fn news_of_next_shift(edit season: Season) -> List<Text> {
  before = copy season
  season.play(:end_shift)
  news(before, season)
}

test "each loss is reported once, with its own cause" {
  var season = on_level_ice([
    lying(:red_mitten, 6, 0, [0, 150]),
    lying(:knife, 9, 0, [0, 0]),
    lying(:left_sandal, 12, 11, [0, 0]),
  ])
  var reports = List<Text>()
  while not season.is_over() { reports.append(news_of_next_shift(edit season)) }
  expect reports == [
    "The left sandal was swept into the river.",
    "The red mitten rotted away.",
    "The knife was left loose in the storm.",
  ]
}

test "the last shift threatens what's loose, but not what's frozen in or already lost" {
  var season = on_level_ice([
    lying(:knife, 9, 0, [0, 0]),
    lying(:rope, 3, 0, [150, 150]),
    lying(:red_mitten, 6, 0, [0, 150]),
  ])
  end_shifts(edit season, 13)
  later = outlook.forecast(season)
  warnings =
    [0, 1, 2].map(i => outlook.threat(season.finds[i], later.finds[i]).map(warning) else "")
  expect warnings == ["Will blow away", "", ""]
}

test "Shade says so when the only plot that covers a find stops its neighbor's digging" {
  var season = on_level_ice([lying(:rope, 4, 1, [10, 10]), lying(:ladle, 4, 0, [0, 0])])
  season.play(:place(:ingrid, Plot { column: 4, row: 1 }))
  move = Move.place(:blanket_a, Plot { column: 4, row: 0 })
  expect dispatch.send(season, :blanket, season.finds[1]) == move
  expect drawback(season, season.finds[1], move) == "That stops digging on find 1."
  expect drawback(season, season.finds[1], :place(:tomas, Plot { column: 4, row: 0 })) is none
}

test "Shade names the first find whose digging it stops, but never one that's out of sight" {
  (cover, number) = each((16, 2), (17, 3))
  var season = on_level_ice([
    lying(:ladle, 4, 0, [5, 5]),
    lying(:rope, 5, 1, [cover, 40]),
    lying(:knife, 3, 1, [10, 10]),
  ])
  season.play(:place(:ingrid, Plot { column: 4, row: 0 }))
  move = dispatch.send(season, :blanket, season.finds[0]) else panic("no blanket will go")
  expect drawback(season, season.finds[0], move) == "That stops digging on find {number}."
}

test "a group's caption names its finds by rising number, whatever order they were lifted in" {
  var season = on_level_ice([
    lying(:left_sandal, 0, 0, [0, 0]),
    lying(:knife, 3, 0, [0, 0]),
    lying(:staff, 6, 0, [0, 0]),
    lying(:ladle, 9, 0, [0, 0]),
    lying(:right_sandal, 12, 0, [0, 0]),
  ])
  season.play(:wide_shot)
  for index in reverse 0..5 {
    if season.hours == 0 { season.play(:end_shift) }
    season.play(:lift(index))
  }

  expect museum.groups(season.finds).map(group_caption) == [
    "The left sandal, the walking staff and the right sandal belong together: +120",
    "The knife and the ladle belong together: +40",
  ]
}

test "a damaged save's report names the game and the scores that were lost" {
  report = [
    Damage { kind: :expedition, lost_scores: :nothing },
    Damage { kind: none, lost_scores: :nothing },
    Damage { kind: :expedition, lost_scores: :weeks },
    Damage { kind: :week, lost_scores: :expeditions },
    Damage { kind: :expedition, lost_scores: :everything },
    Damage { kind: :week, lost_scores: :everything },
  ].map(damage_report)
  expect report == [
    "Your saved expedition couldn't be read, so this is a new week. Your best scores are kept.",
    "Your saved game couldn't be read, so this is a new week. Your best scores are kept.",
    "Your saved expedition and your best week scores are lost to damage, so this is a new week. Your best expedition scores are kept.",
    "Your saved week and your best expedition scores are lost to damage, so this is a new week. Your best week scores are kept.",
    "Neither your saved expedition nor your best scores could be read, so both are lost.",
    "Neither your saved week nor your best scores could be read, so both are lost.",
  ]
}

test "all that an expedition's storm takes is reported in one sentence" {
  var season = on_level_ice(
    [
      lying(:knife, 0, 0, [0, 0]),
      lying(:ladle, 4, 0, [0, 0]),
      lying(:rope, 8, 0, [0, 0]),
      lying(:bow, 11, 0, [30, 30]),
    ],
    schedule: :expedition(:gray),
  )
  end_shifts(edit season, 5)
  expect news_of_next_shift(edit season)
    == ["The knife, the ladle and the tow rope were left loose in the storm."]
  expect news_of_next_shift(edit season) == ["The elm bow was left loose in the storm."]
}
