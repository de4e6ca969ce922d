import ./samples { lying, on_level_ice }

test "a find goes from unseen to a shadow, and then emerges and comes free" {
  week = on_level_ice([])
  stages =
    [[17, 40], [16, 40], [0, 1], [0, 0]].map(covers => stage(week, lying(:rope, 0, 0, covers)))
  expect stages == [:unseen, :shadow, :emerging, :free]
}

test "the forecast warns of decay, of washing and of loss" {
  var week = on_level_ice([
    lying(:rope, 0, 0, [90, 90]),
    lying(:left_sandal, 3, 0, [0, 90]),
    lying(:red_mitten, 6, 6, [0, 0]),
    lying(:darned_mitten, 12, 10, [0, 0]),
  ])
  week.play(:place(:blanket_a, Plot { column: 4, row: 5 }))
  week.play(:end_shift)
  later = forecast(week)
  threats = [0, 1, 2, 3].map(i => threat(week.finds[i], later.finds[i]))
  expect threats == [none, some(:decay(10)), some(:wash), some(:loss(:swept_away))]
}

test "a blanket goes to the exposed end alone, and a digger to the deepest" {
  staff = lying(:staff, 4, 0, [0, 10, 20, 30])
  week = on_level_ice([staff])
  expect send(week, :blanket, staff) == :place(:blanket_a, Plot { column: 3, row: 0 })
  expect send(week, :digger, staff) == :place(:ingrid, Plot { column: 6, row: 0 })
}

test "a digger who's busy isn't called away, but one who's idle is" {
  rope = lying(:rope, 9, 0, [0, 50])
  var week = on_level_ice([lying(:ladle, 0, 0, [0, 50]), rope])
  week.play(:place(:ingrid, Plot { column: 0, row: 0 }))
  week.play(:place(:tomas, Plot { column: 0, row: 0 }))
  expect send(week, :digger, rope) is none
  week.play(:place(:tomas, Plot { column: 5, row: 5 }))
  expect spare(week, :digger) == :tomas
}

test "nobody is sent to dig out what's already free" {
  rope = lying(:rope, 9, 0, [0, 0])
  expect send(on_level_ice([rope]), :digger, rope) is none
}

test "no piece is sent to a find that can't be seen, or that has been lifted" {
  var week = on_level_ice([lying(:rope, 0, 0, [17, 40]), lying(:ladle, 4, 0, [0, 0])])
  week.play(:lift(1))
  expect send(week, each(Tool.blanket, :digger), week.finds[each(0, 1)]) is none
}

test "a digger is on a find just when she takes some ice off it" {
  set_time_limit(120s)
  var week = on_level_ice([lying(:staff, 2, 0, [0, 0, 40, 60])])
  for piece in [Piece.blanket_a, :blanket_b] {
    week.play(:place(piece, Plot { column: each(2..=6), row: 0 }))
  }

  undug = week.coming_thaw().surface
  week.play(:place(:ingrid, Plot { column: each(1..=6), row: each(0, 1) }))
  dug = week.coming_thaw().surface
  is_helping = week.finds[0].place()[2..].any(cell => dug.at(cell) < undug.at(cell))
  expect (tended_by(week, :ingrid) == 0) == is_helping
}
