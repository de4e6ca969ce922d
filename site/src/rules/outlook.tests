import random
import ./patch
import ./samples { end_shifts, idle_expedition, lying, on_level_ice }
import ./schedule { GameKind }

test "a find goes from unseen to a shadow, and then emerges and comes free" {
  week = on_level_ice([])
  stages =
    [[17, 40], [16, 40], [0, 1], [0, 0]].map(covers => stage(week, lying(:rope, 0, 0, covers)))
  expect stages == [:unseen, :shadow, :emerging, :free]
}

test "the forecast warns of decay, of washing and of loss" {
  var week = on_level_ice([
    lying(:rope, 0, 0, [90, 90]),
    lying(:left_sandal, 3, 0, [0, 90]),
    lying(:red_mitten, 6, 6, [0, 0]),
    lying(:darned_mitten, 12, 10, [0, 0]),
  ])
  week.play(:place(:blanket_a, Plot { column: 4, row: 5 }))
  week.play(:end_shift)
  later = forecast(week)
  threats = [0, 1, 2, 3].map(i => threat(week.finds[i], later.finds[i]))
  expect threats == [none, some(:decay(10)), some(:wash), some(:loss(:swept_away))]
}

test "a blanket goes to the exposed end alone, and a digger to the deepest" {
  staff = lying(:staff, 4, 0, [0, 10, 20, 30])
  week = on_level_ice([staff])
  expect send(week, :blanket, staff) == :place(:blanket_a, Plot { column: 3, row: 0 })
  expect send(week, :digger, staff) == :place(:ingrid, Plot { column: 6, row: 0 })
}

test "a digger who's busy isn't called away, but one who's idle is" {
  rope = lying(:rope, 9, 0, [0, 50])
  var week = on_level_ice([lying(:ladle, 0, 0, [0, 50]), rope])
  week.play(:place(:ingrid, Plot { column: 0, row: 0 }))
  week.play(:place(:tomas, Plot { column: 0, row: 0 }))
  expect send(week, :digger, rope) is none
  week.play(:place(:tomas, Plot { column: 5, row: 5 }))
  expect spare(week, :digger) == :tomas
}

test "nobody is sent to dig out what's already free" {
  rope = lying(:rope, 9, 0, [0, 0])
  expect send(on_level_ice([rope]), :digger, rope) is none
}

test "no piece is sent to a find that can't be seen, or that has been lifted" {
  var week = on_level_ice([lying(:rope, 0, 0, [17, 40]), lying(:ladle, 4, 0, [0, 0])])
  week.play(:lift(1))
  expect send(week, each(Tool.blanket, :digger), week.finds[each(0, 1)]) is none
}

test "a digger is on a find just when she takes some ice off it" {
  set_time_limit(120s)
  var week = on_level_ice([lying(:staff, 2, 0, [0, 0, 40, 60])])
  for piece in [Piece.blanket_a, :blanket_b] {
    week.play(:place(piece, Plot { column: each(2..=6), row: 0 }))
  }

  undug = week.coming_thaw().surface
  week.play(:place(:ingrid, Plot { column: each(1..=6), row: each(0, 1) }))
  dug = week.coming_thaw().surface
  is_helping = week.finds[0].place()[2..].any(cell => dug.at(cell) < undug.at(cell))
  expect (tended_by(week, :ingrid) == 0) == is_helping
}

// Each shift of a game in which all of the kit is strewn about near the finds, every shift anew.
fn strewn_shifts(number: Int, game: GameKind = :week) -> List<Season> {
  var rng = random.new(number), week = patch.lay_out(number, game), shifts = List<Season>()
  while not week.is_over() {
    if week.is_winter { week.play(:return_next_summer) }
    for piece in Piece.all {
      if week.has_left(piece.tool) { continue }
      near = week.finds[rng.below(week.finds.size)].parts[0].cell
      plot = Plot.nearest(near.column + rng.below(4) - 2, near.row + rng.below(4) - 3)
      week.play(:place(piece, plot))
    }

    shifts.push(week)
    week.play(:end_shift)
  }

  shifts
}

// Plays the shift with and without the piece, and lists the finds in sight that would miss it.
fn finds_that_need(week: Season, piece: Piece) -> List<Int> {
  var kept = week, recalled = week
  recalled.play(:recall(piece))
  recalled.play(:end_shift)
  kept.play(:end_shift)
  in_sight(week).filter(i => {
    if kept.finds[i].fate is some(:lost(_)) { return false }
    if recalled.finds[i].fate is some(:lost(_)) { return true }
    kept.finds[i].place() == week.finds[i].place()
      and recalled.finds[i].place() != week.finds[i].place()
  })
}

test "Shade and Dig take the first piece that's on no find, and that no find would miss" {
  set_time_limit(120s)
  var passed_over = Set<Piece>()
  for number in 1..=100 {
    for week in strewn_shifts(number) {
      for tool in Tool.all {
        idle = Piece.all.filter(piece => piece.tool == tool and tended_by(week, piece) is none)
        needed = idle.filter(piece => not finds_that_need(week, piece).is_empty())
        index = in_sight(week).first_where(i => best_plot(week, tool, week.finds[i]) is not none)
          else continue
        taken: Piece? = if send(week, tool, week.finds[index]) is some(:place(piece, _)) {
          piece
        } else {
          none
        }

        expect taken == idle.first_where(piece => not needed.has(piece))
        for piece in needed { passed_over.add(piece) }
      }
    }
  }

  expect passed_over == Set.of(Piece.all)
}

test "a piece is said to guard the first of the finds that would miss it" {
  set_time_limit(120s)
  game = each(GameKind.week, :expedition)
  var most = 0
  for number in 1..=200 {
    for week in strewn_shifts(number, game) {
      for piece in Piece.all {
        needy = finds_that_need(week, piece)
        expect guarded_by(week, piece) == needy.min()
        most = max(most, needy.size)
      }
    }
  }

  expect most > 1
}

fn is_under(tool: Tool, part: Part, week: Season) -> Bool {
  week.kit.plots.any((piece, plot) => piece.tool == tool and plot.cells().has(part.cell))
}

fn unshaded_parts(week: Season, index: Int, are_frozen: Bool) -> List<Part> {
  week.finds[index].parts.filter(
    part => not is_under(:blanket, part, week)
      and (week.ice.at(part.cell) > part.level) == are_frozen
  )
}

// The other finds in sight whose digging a blanket on this plot would stop.
fn spoiled_digs(week: Season, index: Int, plot: Plot) -> List<Int> {
  in_sight(week).filter(
    i => i != index
      and unshaded_parts(week, i, true)
        .any(part => plot.covers(part.cell) and is_under(:digger, part, week))
  )
}

// The plots that cover the most of a find's unshaded exposed parts, or else of its frozen ones.
fn fullest_plots(week: Season, index: Int) -> List<Plot> {
  exposed = unshaded_parts(week, index, false)
  wanted = if exposed.is_empty() { unshaded_parts(week, index, true) } else { exposed }
  for count in reverse 1..=wanted.size {
    plots = grid.plots.filter(plot => wanted.count(part => plot.covers(part.cell)) == count)
    if not plots.is_empty() { return plots }
  }

  []
}

test "Shade covers as much as it can, and stops a neighbor's digging only if it has to" {
  set_time_limit(120s)
  var avoided = 0, forced = 0
  for number in 1..=100 {
    for week in strewn_shifts(number) {
      for index in in_sight(week) {
        fullest = fullest_plots(week, index)
        harmless = fullest.filter(plot => spoiled_digs(week, index, plot).is_empty())
        choices = if harmless.is_empty() { fullest } else { harmless }
        frozen = unshaded_parts(week, index, true)
        expect best_plot(week, :blanket, week.finds[index])
          == choices.min_by(plot => frozen.count(part => plot.covers(part.cell)))
        for plot in fullest {
          expect stopped_dig(week, week.finds[index], plot) == spoiled_digs(week, index, plot).min()
        }

        if harmless.size == fullest.size { continue }
        if harmless.is_empty() { forced += 1 } else { avoided += 1 }
      }
    }
  }

  expect avoided > 20 and forced > 0
}

test "in late summer Shade keeps the mitten's frozen end from thawing, and Dig sends nobody" {
  trip = journal.replay(patch.lay_out(11, :expedition), idle_expedition(6))
  mitten = trip.finds[1]
  expect send(trip, :blanket, mitten) == :place(:blanket_a, Plot { column: 3, row: 1 })
  lower = journal.replay(trip, [:place(:blanket_a, Plot { column: 3, row: 2 })])
  expect forecast(lower).finds[1].fate == :lost(:left_out)
  expect send(trip, :digger, mitten) is none
}

test "Shade gives up the exposed end of a long find to bring it through a storm" {
  var trip = on_level_ice([lying(:staff, 4, 0, [0, 0, 0, 30])], schedule: :expedition(:gray))
  expect best_plot(trip, :blanket, trip.finds[0]) == Plot { column: 4, row: 0 }
  end_shifts(edit trip, 6)
  expect best_plot(trip, :blanket, trip.finds[0]) == Plot { column: 6, row: 0 }
}

test "Shade takes no notice of the storm that ends a week" {
  var week = on_level_ice([lying(:knife, 4, 0, [0, 113])])
  end_shifts(edit week, 13)
  expect best_plot(week, :blanket, week.finds[0]) == Plot { column: 3, row: 0 }
  week.play(:place(:blanket_a, Plot { column: 3, row: 0 }))
  expect forecast(week).finds[0].fate == :lost(:left_out)
}

fn survives(week: Season, index: Int, move: Move) -> Bool {
  var trial = week
  trial.play(move)
  trial.play(:end_shift)
  trial.finds[index].fate is none | some(:buried)
}

// Narrows the plots by each of Shade's preferences in turn.
fn preferred(week: Season, index: Int, plots: [Plot]) -> Plot? {
  (exposed, frozen) = (unshaded_parts(week, index, false), unshaded_parts(week, index, true))
  wanted = if exposed.is_empty() { frozen } else { exposed }
  most = try plots.map(plot => wanted.count(part => plot.covers(part.cell))).max()
  fullest = plots.filter(plot => wanted.count(part => plot.covers(part.cell)) == most)
  harmless = fullest.filter(plot => spoiled_digs(week, index, plot).is_empty())
  choices = if harmless.is_empty() { fullest } else { harmless }
  choices.min_by(plot => frozen.count(part => plot.covers(part.cell)))
}

test "in an expedition's storms, and only then, Shade chooses among the plots that save the find" {
  set_time_limit(120s)
  var swayed = Set<Int>(), doomed = 0
  for number in 1..=150 {
    for trip in strewn_shifts(number, :expedition) {
      for index in in_sight(trip) {
        some(:place(piece, chosen)) = send(trip, :blanket, trip.finds[index]) else continue
        parts = unshaded_parts(trip, index, false) + unshaded_parts(trip, index, true)
        over = grid.plots.filter(plot => parts.any(part => plot.covers(part.cell)))
        is_stormy = trip.shift is 5 | 6 | 12 | 13 | 19
        saving = over.filter(plot => is_stormy and survives(trip, index, :place(piece, plot)))
        expect chosen == preferred(trip, index, if saving.is_empty() { over } else { saving })
        if chosen != preferred(trip, index, over) { swayed.add(trip.shift) }
        if is_stormy and saving.is_empty() { doomed += 1 }
      }
    }
  }

  expect swayed == Set.of([5, 6, 12, 13, 19]) and doomed > 0
}
