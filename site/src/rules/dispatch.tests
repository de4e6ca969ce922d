import random
import ./outlook { in_sight }
import ./patch
import ./samples { end_shifts, idle_expedition, lying, on_level_ice }
import ./schedule { GameKind }
import ./season { replay }

test "a blanket goes to the exposed end alone, and a digger to the deepest" {
  staff = lying(:staff, 4, 0, [0, 10, 20, 30])
  season = on_level_ice([staff])
  expect send(season, :blanket, staff) == :place(:blanket_a, Plot { column: 3, row: 0 })
  expect send(season, :digger, staff) == :place(:ingrid, Plot { column: 6, row: 0 })
}

test "a digger who's busy isn't called away, but one who's idle is" {
  rope = lying(:rope, 9, 0, [0, 50])
  var season = on_level_ice([lying(:ladle, 0, 0, [0, 50]), rope])
  season.play(:place(:ingrid, Plot { column: 0, row: 0 }))
  season.play(:place(:tomas, Plot { column: 0, row: 0 }))
  expect send(season, :digger, rope) is none
  season.play(:place(:tomas, Plot { column: 5, row: 5 }))
  expect spare(season, :digger) == :tomas
}

test "nobody is sent to dig out what's already free" {
  rope = lying(:rope, 9, 0, [0, 0])
  expect send(on_level_ice([rope]), :digger, rope) is none
}

test "no piece is sent to a find that can't be seen, or that has been lifted" {
  var season = on_level_ice([lying(:rope, 0, 0, [17, 40]), lying(:ladle, 4, 0, [0, 0])])
  season.play(:lift(1))
  expect send(season, each(Tool.blanket, :digger), season.finds[each(0, 1)]) is none
}

test "a digger is on a find just when she takes some ice off it" {
  set_time_limit(120s)
  var season = on_level_ice([lying(:staff, 2, 0, [0, 0, 40, 60])])
  for piece in [Piece.blanket_a, :blanket_b] {
    season.play(:place(piece, Plot { column: each(2..=6), row: 0 }))
  }

  undug = season.coming_thaw().surface
  season.play(:place(:ingrid, Plot { column: each(1..=6), row: each(0, 1) }))
  dug = season.coming_thaw().surface
  is_helping = season.finds[0].place()[2..].any(cell => dug.at(cell) < undug.at(cell))
  expect (tended_by(season, :ingrid) == 0) == is_helping
}

// Each shift of a game in which all of the kit is strewn about near the finds, every shift anew.
fn strewn_shifts(number: Int, kind: GameKind = :week) -> List<Season> {
  var rng = random.new(number), season = patch.lay_out(number, kind), shifts = List<Season>()
  while not season.is_over() {
    if season.is_winter { season.play(:return_next_summer) }
    for piece in Piece.all {
      if season.has_left(piece.tool) { continue }
      near = season.finds[rng.below(season.finds.size)].parts[0].cell
      plot = Plot.nearest(near.column + rng.below(4) - 2, near.row + rng.below(4) - 3)
      season.play(:place(piece, plot))
    }

    shifts.push(season)
    season.play(:end_shift)
  }

  shifts
}

// Plays the shift with and without the piece, and lists the finds in sight that would miss it.
fn finds_that_need(season: Season, piece: Piece) -> List<Int> {
  var kept = season, recalled = season
  recalled.play(:recall(piece))
  recalled.play(:end_shift)
  kept.play(:end_shift)
  in_sight(season).filter(i => {
    if kept.finds[i].fate is some(:lost(_)) { return false }
    if recalled.finds[i].fate is some(:lost(_)) { return true }
    kept.finds[i].place() == season.finds[i].place()
      and recalled.finds[i].place() != season.finds[i].place()
  })
}

test "Shade and Dig take the first piece that's on no find, and that no find would miss" {
  set_time_limit(120s)
  var passed_over = Set<Piece>()
  for number in 1..=100 {
    for season in strewn_shifts(number) {
      for tool in Tool.all {
        idle = Piece.all.filter(piece => piece.tool == tool and tended_by(season, piece) is none)
        needed = idle.filter(piece => not finds_that_need(season, piece).is_empty())
        index = in_sight(season)
            .first_where(i => best_plot(season, tool, season.finds[i]) is not none)
          else continue
        taken: Piece? = if send(season, tool, season.finds[index]) is some(:place(piece, _)) {
          piece
        } else {
          none
        }

        expect taken == idle.first_where(piece => not needed.has(piece))
        for piece in needed { passed_over.add(piece) }
      }
    }
  }

  expect passed_over == Set.of(Piece.all)
}

test "a piece is said to guard the first of the finds that would miss it" {
  set_time_limit(120s)
  kind = each(GameKind.week, :expedition)
  var most = 0
  for number in 1..=200 {
    for season in strewn_shifts(number, kind) {
      for piece in Piece.all {
        needy = finds_that_need(season, piece)
        expect guarded_by(season, piece) == needy.min()
        most = max(most, needy.size)
      }
    }
  }

  expect most > 1
}

fn is_under(tool: Tool, part: Part, season: Season) -> Bool {
  season.kit.plots.any((piece, plot) => piece.tool == tool and plot.cells().has(part.cell))
}

fn unshaded_parts(season: Season, index: Int, are_frozen: Bool) -> List<Part> {
  season.finds[index].parts.filter(
    part => not is_under(:blanket, part, season)
      and (season.ice.at(part.cell) > part.level) == are_frozen
  )
}

// The other finds in sight whose digging a blanket on this plot would stop.
fn spoiled_digs(season: Season, index: Int, plot: Plot) -> List<Int> {
  in_sight(season).filter(
    i => i != index
      and unshaded_parts(season, i, true)
        .any(part => plot.covers(part.cell) and is_under(:digger, part, season))
  )
}

// The plots that cover the most of a find's unshaded exposed parts, or else of its frozen ones.
fn fullest_plots(season: Season, index: Int) -> List<Plot> {
  exposed = unshaded_parts(season, index, false)
  wanted = if exposed.is_empty() { unshaded_parts(season, index, true) } else { exposed }
  for count in reverse 1..=wanted.size {
    plots = grid.plots.filter(plot => wanted.count(part => plot.covers(part.cell)) == count)
    if not plots.is_empty() { return plots }
  }

  []
}

test "Shade covers as much as it can, and stops a neighbor's digging only if it has to" {
  set_time_limit(120s)
  var avoided = 0, forced = 0
  for number in 1..=100 {
    for season in strewn_shifts(number) {
      for index in in_sight(season) {
        fullest = fullest_plots(season, index)
        harmless = fullest.filter(plot => spoiled_digs(season, index, plot).is_empty())
        choices = if harmless.is_empty() { fullest } else { harmless }
        frozen = unshaded_parts(season, index, true)
        expect best_plot(season, :blanket, season.finds[index])
          == choices.min_by(plot => frozen.count(part => plot.covers(part.cell)))
        for plot in fullest {
          expect stopped_dig(season, season.finds[index], plot)
            == spoiled_digs(season, index, plot).min()
        }

        if harmless.size == fullest.size { continue }
        if harmless.is_empty() { forced += 1 } else { avoided += 1 }
      }
    }
  }

  expect avoided > 20 and forced > 0
}

test "in late summer Shade keeps the mitten's frozen end from thawing, and Dig sends nobody" {
  season = replay(patch.lay_out(11, :expedition), idle_expedition(6))
  mitten = season.finds[1]
  expect send(season, :blanket, mitten) == :place(:blanket_a, Plot { column: 3, row: 1 })
  lower = season.after(:place(:blanket_a, Plot { column: 3, row: 2 }))
  expect forecast(lower).finds[1].fate == :lost(:left_out)
  expect send(season, :digger, mitten) is none
}

test "Shade gives up the exposed end of a long find to bring it through a storm" {
  var season = on_level_ice([lying(:staff, 4, 0, [0, 0, 0, 30])], schedule: :expedition(:gray))
  expect best_plot(season, :blanket, season.finds[0]) == Plot { column: 4, row: 0 }
  end_shifts(edit season, 6)
  expect best_plot(season, :blanket, season.finds[0]) == Plot { column: 6, row: 0 }
}

test "Shade takes no notice of the storm that ends a week" {
  var season = on_level_ice([lying(:knife, 4, 0, [0, 113])])
  end_shifts(edit season, 13)
  expect best_plot(season, :blanket, season.finds[0]) == Plot { column: 3, row: 0 }
  season.play(:place(:blanket_a, Plot { column: 3, row: 0 }))
  expect forecast(season).finds[0].fate == :lost(:left_out)
}

fn survives(season: Season, index: Int, move: Move) -> Bool {
  var trial = season
  trial.play(move)
  trial.play(:end_shift)
  trial.finds[index].fate is none | some(:buried)
}

// Narrows the plots by each of Shade's preferences in turn.
fn preferred(season: Season, index: Int, plots: [Plot]) -> Plot? {
  (exposed, frozen) = (unshaded_parts(season, index, false), unshaded_parts(season, index, true))
  wanted = if exposed.is_empty() { frozen } else { exposed }
  most = try plots.map(plot => wanted.count(part => plot.covers(part.cell))).max()
  fullest = plots.filter(plot => wanted.count(part => plot.covers(part.cell)) == most)
  harmless = fullest.filter(plot => spoiled_digs(season, index, plot).is_empty())
  choices = if harmless.is_empty() { fullest } else { harmless }
  choices.min_by(plot => frozen.count(part => plot.covers(part.cell)))
}

test "in an expedition's storms, and only then, Shade chooses among the plots that save the find" {
  set_time_limit(120s)
  var swayed = Set<Int>(), doomed = 0
  for number in 1..=150 {
    for season in strewn_shifts(number, :expedition) {
      for index in in_sight(season) {
        some(:place(piece, chosen)) = send(season, :blanket, season.finds[index]) else continue
        parts = unshaded_parts(season, index, false) + unshaded_parts(season, index, true)
        over = grid.plots.filter(plot => parts.any(part => plot.covers(part.cell)))
        is_stormy = season.shift is 5 | 6 | 12 | 13 | 19
        saving = over.filter(plot => is_stormy and survives(season, index, :place(piece, plot)))
        expect chosen == preferred(season, index, if saving.is_empty() { over } else { saving })
        if chosen != preferred(season, index, over) { swayed.add(season.shift) }
        if is_stormy and saving.is_empty() { doomed += 1 }
      }
    }
  }

  expect swayed == Set.of([5, 6, 12, 13, 19]) and doomed > 0
}
