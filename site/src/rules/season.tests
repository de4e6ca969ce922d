import ./samples { end_shifts, lying, on_level_ice }

test "a digger frees a find, which can then be lifted, but only once" {
  var week = on_level_ice([lying(:left_sandal, 4, 0, [0, 18])])
  expect week.play(:lift(0)) fails Refusal.frozen_in
  week.play(:place(:ingrid, Plot { column: 4, row: 0 }))
  week.play(:end_shift)
  week.play(:lift(0))
  expect week.finds[0].fate == :saved and week.hours == 1
  expect week.play(:lift(0)) fails Refusal.gone
}

test "a photograph needs something to show, and is taken once" {
  var week = on_level_ice([lying(:rope, 0, 0, [1, 9]), lying(:ladle, 4, 0, [0, 9])])
  expect week.play(:photograph(0)) fails Refusal.hidden
  week.play(:photograph(1))
  expect week.play(:photograph(1)) fails Refusal.photographed
  expect week.play(:photograph(2)) fails Refusal.gone
}

test "the hours run out, and the next shift brings more" {
  var week = on_level_ice([
    lying(:rope, 0, 0, [0, 0]),
    lying(:ladle, 4, 0, [0, 0]),
    lying(:knife, 8, 0, [0, 0]),
  ])
  for move in [Move.photograph(0), :lift(0), :photograph(1)] { week.play(move) }
  expect week.play(:lift(1)) fails Refusal.no_time
  expect week.play(:photograph(2)) fails Refusal.no_time
  week.play(:end_shift)
  expect week.hours == 2
}

test "a blanket keeps the sun off a mitten until it's taken away" {
  var week = on_level_ice([lying(:red_mitten, 0, 0, [0, 0]), lying(:darned_mitten, 6, 0, [0, 0])])
  week.play(:place(:blanket_a, Plot { column: 0, row: 0 }))
  end_shifts(edit week, 2)
  expect week.finds.map(found => found.condition()) == [100, 100 - 4 - 14]
  week.play(:recall(:blanket_a))
  week.play(:end_shift)
  expect week.finds[0].condition() == 90
}

test "a pedestal turns the water onto a neighbor, and washes it out of place" {
  var left_alone = on_level_ice([lying(:red_mitten, 6, 6, [0, 0])])
  var diverted = copy left_alone
  diverted.play(:place(:blanket_a, Plot { column: 4, row: 5 }))
  end_shifts(edit left_alone, 2)
  end_shifts(edit diverted, 2)
  expect not left_alone.finds[0].has_moved()
  expect diverted.finds[0].place().map(cell => cell.row) == [9, 9]
  expect left_alone.finds[0].condition() == 76 and diverted.finds[0].condition() == 71
  expect diverted.play(:photograph(0)) fails Refusal.moved
}

test "the week ends with a fate for everything, and takes no more moves" {
  var week = on_level_ice([
    lying(:ladle, 0, 0, [0, 0]),
    lying(:rope, 3, 0, [150, 150]),
    lying(:red_mitten, 6, 0, [0, 150]),
    lying(:knife, 9, 0, [0, 0]),
    lying(:left_sandal, 12, 10, [0, 0]),
  ])
  week.play(:lift(0))
  end_shifts(edit week, 14)
  expect week.finds.filter_map(found => found.fate)
    == [:saved, :buried, :lost(:rotted), :lost(:left_out), :lost(:swept_away)]
  expect week.play(:end_shift) fails Refusal.week_over
}
