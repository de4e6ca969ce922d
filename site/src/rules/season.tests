import ./patch
import ./samples { aimless_expedition, end_shifts, idle_expedition, lying, on_level_ice }
import ./schedule { GameKind }

test "a digger frees a find, which can then be lifted, but only once" {
  var season = on_level_ice([lying(:left_sandal, 4, 0, [0, 18])])
  expect season.play(:lift(0)) fails Refusal.frozen_in
  season.play(:place(:ingrid, Plot { column: 4, row: 0 }))
  season.play(:end_shift)
  season.play(:lift(0))
  expect season.finds[0].fate == :saved and season.hours == 1
  expect season.play(:lift(0)) fails Refusal.gone
}

test "a move can be tried out, and one that would be refused leaves the season as it is" {
  start = on_level_ice([lying(:rope, 0, 0, [0, 9])])
  var played = copy start
  played.play(:photograph(0))
  expect start.after(:photograph(0)) == played and start.after(:lift(0)) == start
}

test "a photograph needs something to show, and is taken once" {
  var season = on_level_ice([lying(:rope, 0, 0, [1, 9]), lying(:ladle, 4, 0, [0, 9])])
  expect season.play(:photograph(0)) fails Refusal.hidden
  season.play(:photograph(1))
  expect season.play(:photograph(1)) fails Refusal.photographed
  expect season.play(:photograph(2)) fails Refusal.gone
}

test "the hours run out, and the next shift brings more" {
  var season = on_level_ice([
    lying(:rope, 0, 0, [0, 0]),
    lying(:ladle, 4, 0, [0, 0]),
    lying(:knife, 8, 0, [0, 0]),
  ])
  for move in [Move.photograph(0), :lift(0), :photograph(1)] { season.play(move) }
  expect season.play(:lift(1)) fails Refusal.no_time
  expect season.play(:photograph(2)) fails Refusal.no_time
  season.play(:end_shift)
  expect season.hours == 2
}

fn recorded(season: Season) -> List<Bool> { season.finds.map(found => found.is_recorded()) }

test "a wide shot takes two hours, and gets what shows but not what's hidden or lifted" {
  var season = on_level_ice([
    lying(:rope, 0, 0, [0, 9]),
    lying(:ladle, 4, 0, [1, 9]),
    lying(:knife, 8, 0, [0, 0]),
    lying(:toy_horse, 12, 0, [0, 0]),
  ])
  for move in [Move.lift(2), :wide_shot] { season.play(move) }
  expect recorded(season) == [true, false, false, true] and season.hours == 0
}

test "a wide shot is refused for its hours first, and then for having fewer than two finds" {
  var season = on_level_ice([lying(:rope, 0, 0, [0, 90]), lying(:ladle, 4, 0, [0, 90])])
  season.play(:photograph(0))
  expect season.play(:wide_shot) fails Refusal.too_few_subjects
  expect recorded(season) == [true, false] and season.hours == 2
  season.play(:photograph(1))
  expect season.play(:wide_shot) fails Refusal.no_time_for_wide_shot
  expect season.hours == 1
}

test "a wide shot leaves out a find that has washed out of place, and doesn't count it" {
  var season = on_level_ice([
    lying(:red_mitten, 6, 6, [0, 0]),
    lying(:rope, 0, 0, [0, 90]),
    lying(:ladle, 12, 0, [0, 90]),
  ])
  season.play(:place(:blanket_a, Plot { column: 4, row: 5 }))
  end_shifts(edit season, 2)
  expect season.finds[0].has_moved() and season.finds[0].fate is none
  var with_one_left = copy season
  with_one_left.play(:photograph(1))
  expect with_one_left.play(:wide_shot) fails Refusal.too_few_subjects
  season.play(:wide_shot)
  expect recorded(season) == [false, true, true] and season.finds[0].photo is none
}

test "at any point of a game, a wide shot does what a close one of each find would" {
  set_time_limit(120s)
  (number, kind) = (each(1..=10), each(GameKind.week, :expedition))
  var season = patch.lay_out(number, kind), taken = 0
  for move in aimless_expedition(number) {
    close_ups = List.filled_by(15, i => season.after(:photograph(i)).finds[i])
    changed = close_ups.count(found => not season.finds.has(found))
    wide = season.after(:wide_shot)
    if season.hours >= 2 and changed >= 2 {
      expect wide == Season { ..season, finds: close_ups, hours: season.hours - 2 }
      taken += 1
    } else {
      expect wide == season
    }

    season = season.after(move)
  }

  expect taken > 0
}

test "a blanket keeps the sun off a mitten until it's taken away" {
  var season = on_level_ice([lying(:red_mitten, 0, 0, [0, 0]), lying(:darned_mitten, 6, 0, [0, 0])])
  season.play(:place(:blanket_a, Plot { column: 0, row: 0 }))
  end_shifts(edit season, 2)
  expect season.finds.map(found => found.condition()) == [100, 100 - 4 - 14]
  season.play(:recall(:blanket_a))
  season.play(:end_shift)
  expect season.finds[0].condition() == 90
}

test "a pedestal turns the water onto a neighbor, and washes it out of place" {
  var left_alone = on_level_ice([lying(:red_mitten, 6, 6, [0, 0])])
  var diverted = copy left_alone
  diverted.play(:place(:blanket_a, Plot { column: 4, row: 5 }))
  end_shifts(edit left_alone, 2)
  end_shifts(edit diverted, 2)
  expect not left_alone.finds[0].has_moved()
  expect diverted.finds[0].place().map(cell => cell.row) == [9, 9]
  expect left_alone.finds[0].condition() == 76 and diverted.finds[0].condition() == 71
  expect diverted.play(:photograph(0)) fails Refusal.moved
}

test "the week ends with a fate for everything, and takes no more moves" {
  var season = on_level_ice([
    lying(:ladle, 0, 0, [0, 0]),
    lying(:rope, 3, 0, [150, 150]),
    lying(:red_mitten, 6, 0, [0, 150]),
    lying(:knife, 9, 0, [0, 0]),
    lying(:left_sandal, 12, 10, [0, 0]),
  ])
  season.play(:lift(0))
  end_shifts(edit season, 14)
  expect season.finds.filter_map(found => found.fate)
    == [:saved, :buried, :lost(:rotted), :lost(:left_out), :lost(:swept_away)]
  expect season.play(:end_shift) fails Refusal.week_over
}

test "Wednesday's storm takes what's loose, and late summer's takes what it thaws" {
  var season = on_level_ice(
    [lying(:knife, 0, 0, [0, 0]), lying(:ladle, 4, 0, [30, 40]), lying(:rope, 8, 0, [30, 43])],
    schedule: :expedition(:gray),
  )

  // A gray summer melts 20 cm, and late summer 22 more.
  end_shifts(edit season, 5)
  expect season.finds.all(found => found.fate is none)
  season.play(:end_shift)
  expect season.finds.map(found => found.fate) == [some(:lost(:left_out)), none, none]
  season.play(:end_shift)
  expect season.finds[1].fate == :lost(:left_out) and season.finds[2].fate is none
}

test "the diggers go home for late summer, and the blankets stay out until winter" {
  var season = on_level_ice([lying(:rope, 8, 0, [0, 150])], schedule: :expedition(:gray))
  corner = Plot { column: 0, row: 0 }
  end_shifts(edit season, 5)
  for piece in Piece.all { season.play(:place(piece, corner)) }
  season.play(:end_shift)
  expect season.kit.plots.keys() == [:blanket_a, :blanket_b, :blanket_c]
  expect season.play(:place(each(Piece.ingrid, :tomas), corner)) fails Refusal.diggers_gone
  expect season.play(:photograph(0)) fails Refusal.no_time
  expect season.play(:return_next_summer) fails Refusal.not_winter
  season.play(:place(:blanket_b, Plot { column: 8, row: 0 }))
  season.play(:end_shift)
  expect season.is_winter and season.kit.plots.size == 0
  expect season.play(
    each(Move.end_shift, :place(:blanket_a, corner), :photograph(0))
  ) fails Refusal.winter

  // The pedestal is still there next summer, and the diggers are back.
  season.play(:return_next_summer)
  expect [7, 8].map(column => season.ice.at(Cell { column, row: 0 })) == [158, 180]
  season.play(:place(:ingrid, corner))
  expect season.hours == 2
}

test "an idle expedition on the first patch loses four finds by winter, and buries only the knife" {
  winter = replay(patch.lay_out(11, :expedition), idle_expedition(7))
  expect winter.finds.filter(found => found.fate is not none).map(found => found.kind)
    == [:left_sandal, :red_mitten, :arrow, :staff]
  var end = replay(patch.lay_out(11, :expedition), idle_expedition(20))
  expect end.finds.count(found => found.fate is some(:lost(_))) == 14
  expect end.finds.filter(found => found.fate == :buried).map(found => found.kind) == [:knife]
  expect end.play(each(Move.end_shift, :return_next_summer)) fails Refusal.expedition_over
}

test "in any expedition each fate is settled once, and the two winters change nothing" {
  set_time_limit(120s)
  number = each(1..=30)
  var season = patch.lay_out(number, :expedition), winters = 0
  for move in aimless_expedition(number) {
    was = copy season
    season = season.after(move)
    if was.is_winter { expect season.finds == was.finds and season.ice == was.ice }
    if was.is_winter and not season.is_winter { winters += 1 }
    for i, found in season.finds {
      expect was.finds[i].fate is none or found == was.finds[i]
      expect found.fate != :buried or season.is_over()
    }
  }

  expect winters == 2 and season.finds.all(found => found.fate is not none)
}
