// Which piece Shade or Dig sends to a find, and to which plot.
import ./find { Find, Part }
import ./grid { Cell, Layer, Plot }
import ./kit { Piece, Tool }
import ./laws
import ./outlook { Threat, forecast, is_in_sight, threat }
import ./season { Move, Season }
import ./thaw

part proofs/dispatch

// The move that sends a spare blanket or digger to where it does this find the most good.
pub fn send(season: Season, tool: Tool, found: Find) -> Move? {
  // It never takes a piece that's on a find in sight, or that one of them would miss.
  claim if result is some(move) {
    move is :place(piece, _) and piece.tool == tool and not is_busy(season, piece)
  }

  // In an expedition's storms, Shade never loses a find that another plot over it would have kept.
  claim if tool == :blanket and result is some(:place(piece, chosen)) and has_haven(season, found) {
    piece == spare(season, :blanket) and is_haven(season, found, chosen)
  }

  if not is_in_sight(season, found) or season.has_left(tool) { return none }
  :place(try spare(season, tool), try best_plot(season, tool, found))
}

// A piece is spare if it's in camp, or else if it's on no find in sight and guards none.
pub fn spare(season: Season, tool: Tool) -> Piece? {
  claim match result {
    some(piece) => piece.tool == tool and not is_busy(season, piece)
    none => every piece: Piece { piece.tool != tool or is_busy(season, piece) }
  }

  pieces = Piece.all.filter(piece => piece.tool == tool)
  if pieces.first_where(piece => not season.kit.plots.has(piece)) is some(piece) { return piece }
  pieces.first_where(
    piece => tended_by(season, piece) is none and guarded_by(season, piece) is none
  )
}

// The first find in sight for which the shift would end worse if this piece alone went to camp.
pub fn guarded_by(season: Season, piece: Piece) -> Int? {
  claim if result is some(index) { guards(season, piece, index) }
  claim every i in 0..(result else season.finds.size) { not guards(season, piece, i) }

  later = forecast(season)
  otherwise = forecast(season.after(:recall(piece)))
  for i, found in season.finds {
    if not is_in_sight(season, found) { continue }
    if gravity(threat(found, otherwise.finds[i])) > gravity(threat(found, later.finds[i])) {
      return i
    }
  }

  none
}

table gravity(danger: Threat?) -> Int {
  none or some(:decay(_)) => 0
  some(:wash)             => 1
  some(:loss(_))          => 2
}

// The first find in sight that this piece is shading or digging out.
pub fn tended_by(season: Season, piece: Piece) -> Int? {
  claim (result is not none) == is_on_a_find(season, piece)

  plot = try season.kit.plots.get(piece)
  season.finds.find_where(
    found => is_in_sight(season, found)
      and needy_cells(season, piece.tool, found).any(cell => plot.covers(cell))
  )
}

// A digger can do nothing for a part that's already out, or that's under a blanket.
fn needy_cells(season: Season, tool: Tool, found: Find) -> List<Cell> {
  claim every cell: Cell {
    result.has(cell)
      == any part in found.parts { part.cell == cell and laws.can_help(tool, part, season) }
  }

  if tool == :blanket { return found.place() }
  blankets = season.kit.plots_of(:blanket)
  found.parts
    .filter(part => not part.is_exposed(season.ice) and not thaw.is_covered(part.cell, blankets))
    .map(part => part.cell)
}

// Returns none if another piece of this sort could do nothing more for the find.
pub fn best_plot(season: Season, tool: Tool, found: Find) -> Plot? {
  claim if tool == :blanket and has_haven(season, found) {
    result is some(chosen) and is_haven(season, found, chosen)
  }

  blankets = season.kit.plots_of(:blanket)
  unshaded = found.parts.filter(part => not thaw.is_covered(part.cell, blankets))
  prove every part: Part {
    unshaded.has(part) == (found.parts.has(part) and not laws.is_shaded(part.cell, season))
  }

  prove every plot: Plot {
    (any part in unshaded { plot.covers(part.cell) }) == any part in found.parts {
      plot.covers(part.cell) and not laws.is_shaded(part.cell, season)
    }
  }

  match tool {
    :blanket => plot_to_shade(season, found, unshaded)
    :digger => plot_to_dig(season, unshaded)
  }
}

// It's best to bring the find through a storm, then to shade its exposed parts, then to keep off a
// neighbor's digging, and then to leave its frozen parts to thaw.
fn plot_to_shade(season: Season, found: Find, unshaded: [Part]) -> Plot? {
  claim every plot in grid.plots {
    if outlasts_storm(season, found, plot) and any part in unshaded { plot.covers(part.cell) } {
      result is some(chosen)
        and outlasts_storm(season, found, chosen)
        and any part in unshaded { chosen.covers(part.cell) }
    }
  }

  exposed = unshaded.filter(part => part.is_exposed(season.ice))
  frozen = unshaded.filter(part => not part.is_exposed(season.ice))
  wanted = if exposed.is_empty() { frozen } else { exposed }
  havens = storm_havens(season, found, unshaded)
  choices = if havens.is_empty() { plots_over(wanted) } else { havens }
  choices.max_by(
    plot => (
      wanted.count(part => plot.covers(part.cell)),
      stopped_dig(season, found, plot) is none,
      -frozen.count(part => plot.covers(part.cell)),
    )
  )
}

// The plots over these parts on which the spare blanket would keep the find from being lost in one
// of an expedition's storms. Each is tried with that very blanket, since moving it turns streams.
fn storm_havens(season: Season, found: Find, parts: [Part]) -> List<Plot> {
  claim every plot: Plot {
    result.has(plot)
      == (grid.plots.has(plot)
        and outlasts_storm(season, found, plot)
        and any part in parts { plot.covers(part.cell) })
  }

  if season.schedule == :week or season.schedule.ending(season.shift) == :calm { return [] }
  piece = spare(season, :blanket) else return []
  index = season.finds.find(found) else return []
  plots_over(parts).filter(plot => would_last(season, index, :place(piece, plot)))
}

fn would_last(season: Season, index: Int, move: Move) -> Bool {
  claim result == is_kept(season, index, move)

  later = forecast(season.after(move))
  later.finds[index].fate is not some(:lost(_))
}

// The first find in sight, other than `shaded`, whose digging a blanket on this plot would stop.
pub fn stopped_dig(season: Season, shaded: Find, plot: Plot) -> Int? {
  dug = season.kit.plots_of(:digger).flat_map(pit => pit.cells()).filter(cell => plot.covers(cell))
  season.finds.find_where(
    found => dug.any(cell => needy_cells(season, :digger, found).has(cell))
      and found != shaded
      and is_in_sight(season, found)
  )
}

fn plot_to_dig(season: Season, unshaded: [Part]) -> Plot? {
  diggers = season.kit.plots_of(:digger)
  wanted = unshaded.filter(part => ice_to_dig(part, season.ice, diggers) > 0)
  plots_over(wanted).max_by(
    plot => wanted
      .filter(part => plot.covers(part.cell))
      .sum(part => ice_to_dig(part, season.ice, diggers))
  )
}

fn plots_over(parts: [Part]) -> List<Plot> {
  claim every plot: Plot {
    result.has(plot) == (grid.plots.has(plot) and any part in parts { plot.covers(part.cell) })
  }

  grid.plots.filter(plot => parts.any(part => plot.covers(part.cell)))
}

fn ice_to_dig(part: Part, ice: Layer, diggers: [Plot]) -> Int {
  max(0, part.cover(ice) - thaw.digging_depth * diggers.count(plot => plot.covers(part.cell)))
}
