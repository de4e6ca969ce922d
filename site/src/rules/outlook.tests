import ./grid { Plot }
import ./samples { lying, on_level_ice }

test "a find goes from unseen to a shadow, and then emerges and comes free" {
  season = on_level_ice([])
  stages =
    [[17, 40], [16, 40], [0, 1], [0, 0]].map(covers => stage(season, lying(:rope, 0, 0, covers)))
  expect stages == [:unseen, :shadow, :emerging, :free]
}

test "the forecast warns of decay, of washing and of loss" {
  var season = on_level_ice([
    lying(:rope, 0, 0, [90, 90]),
    lying(:left_sandal, 3, 0, [0, 90]),
    lying(:red_mitten, 6, 6, [0, 0]),
    lying(:darned_mitten, 12, 10, [0, 0]),
  ])
  season.play(:place(:blanket_a, Plot { column: 4, row: 5 }))
  season.play(:end_shift)
  later = forecast(season)
  threats = [0, 1, 2, 3].map(i => threat(season.finds[i], later.finds[i]))
  expect threats == [none, some(:decay(10)), some(:wash), some(:loss(:swept_away))]
}
