// The terms in which dispatch.stet makes its claims. None of this runs. Unlike those in laws.stet,
// these go by the code's own forecast, and by which finds it says are in sight.
part of dispatch

// Shade and Dig leave a busy piece where it is.
spec fn is_busy(season: Season, piece: Piece) -> Bool {
  season.kit.plots.has(piece)
    and (is_on_a_find(season, piece) or any i in 0..season.finds.size { guards(season, piece, i) })
}

spec fn is_on_a_find(season: Season, piece: Piece) -> Bool {
  any found in season.finds {
    is_in_sight(season, found) and laws.is_on(piece, found, season)
  }
}

// The coming shift would end worse for this find if the piece alone went to camp.
spec fn guards(season: Season, piece: Piece, index: Int) -> Bool {
  later = forecast(season)
  otherwise = forecast(season.after(:recall(piece)))
  season.finds.get(index) is some(found)
    and is_in_sight(season, found)
    and laws.is_worse(found, otherwise.finds[index], later.finds[index])
}

spec fn has_haven(season: Season, found: Find) -> Bool {
  any plot in grid.plots { is_haven(season, found, plot) }
}

// A haven is a plot over an unshaded part of the find, on which the spare blanket would bring it
// through one of an expedition's storms.
spec fn is_haven(season: Season, found: Find, plot: Plot) -> Bool {
  outlasts_storm(season, found, plot) and any part in found.parts {
    plot.covers(part.cell) and not laws.is_shaded(part.cell, season)
  }
}

spec fn outlasts_storm(season: Season, found: Find, plot: Plot) -> Bool {
  season.schedule != :week
    and laws.ending(season.schedule, season.shift) != :calm
    and spare(season, :blanket) is some(piece)
    and season.finds.find(found) is some(index)
    and is_kept(season, index, :place(piece, plot))
}

spec fn is_kept(season: Season, index: Int, move: Move) -> Bool {
  opaque

  forecast(season.after(move)).finds.get(index) is some(later) and later.fate is not some(:lost(_))
}
