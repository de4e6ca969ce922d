// The terms in which season.stet and dispatch.stet make their claims. None of this runs. It avoids
// the code's helpers, such as `is_free`, so that one slip can't change both a rule and its check.
// Those that it does call, `Plot.covers` and `thaw.outlet`, have claims of their own.
import ./find { Find, Part }
import ./grid { Cell, Layer }
import ./kit { Piece, Tool }
import ./schedule { Ending, Schedule }
import ./season { Move, Season }
import ./thaw { Thaw }

pub spec fn is_bare(part: Part, ice: Layer) -> Bool { ice.at(part.cell) <= part.level }

pub spec fn shows(found: Find, ice: Layer) -> Bool {
  any part in found.parts { is_bare(part, ice) }
}

pub spec fn is_loose(found: Find, ice: Layer) -> Bool {
  every part in found.parts { is_bare(part, ice) }
}

pub spec fn squares_of(found: Find) -> [Cell] { found.parts.map(part => part.cell) }

pub spec fn is_untouched(found: Find) -> Bool {
  found.fate is none
    and found.photo is none
    and squares_of(found) == found.origin
    and every part in found.parts { part.condition == 100 }
}

// What's wholly under ice hasn't been lost or photographed. What's partly under ice hasn't been
// saved or moved. And each part that's under ice is in perfect condition.
pub spec fn is_kept_safe(found: Find, ice: Layer) -> Bool {
  (shows(found, ice) or (found.fate is not some(:lost(_)) and found.photo is none))
    and (is_loose(found, ice) or (found.fate != :saved and squares_of(found) == found.origin))
    and every part in found.parts { is_bare(part, ice) or part.condition == 100 }
}

pub proof fn stays_safe_as_ice_melts(found: Find, before: Layer, after: Layer) {
  require is_kept_safe(found, before) and every cell: Cell { after.at(cell) <= before.at(cell) }
  claim is_kept_safe(found, after)
}

// An expedition's summers are shifts 0 to 6, 7 to 13 and 14 to 19.
pub spec fn length(schedule: Schedule) -> Int {
  if schedule == :week { 14 } else { 20 }
}

pub spec fn year(schedule: Schedule, shift: Int) -> Int {
  if schedule == :week or shift <= 6 { 0 } else if shift <= 13 { 1 } else { 2 }
}

pub spec fn is_late_summer(schedule: Schedule, shift: Int) -> Bool {
  schedule != :week and shift is 6 | 13
}

pub spec fn ending(schedule: Schedule, shift: Int) -> Ending {
  if shift == length(schedule) - 1 { return :last }
  if schedule != :week and shift is 5 | 6 | 12 | 13 { :storm } else { :calm }
}

// Whether a piece goes to camp as this shift ends.
pub spec fn is_taken_in(piece: Piece, schedule: Schedule, shift: Int) -> Bool {
  is_late_summer(schedule, shift) or (piece.tool == :digger and is_late_summer(schedule, shift + 1))
}

pub spec fn is_allowed(season: Season, move: Move) -> Bool {
  if season.is_winter { return move == :return_next_summer }
  season.shift < length(season.schedule) and match move {
    :photograph(i) => can_attend_to(season, i) and awaits_photo(season.finds[i], season.ice)
    :wide_shot =>
      season.hours >= 2 and season.finds.count(found => awaits_photo(found, season.ice)) >= 2
    :lift(i) => can_attend_to(season, i) and is_loose(season.finds[i], season.ice)
    :place(piece, _) => piece.tool == :blanket or not is_late_summer(season.schedule, season.shift)
    :recall(_) | :end_shift => true
    :return_next_summer => false
  }
}

pub spec fn awaits_photo(found: Find, ice: Layer) -> Bool {
  found.fate is none
    and found.photo is none
    and squares_of(found) == found.origin
    and shows(found, ice)
}

spec fn can_attend_to(season: Season, index: Int) -> Bool {
  season.hours > 0 and 0 <= index < season.finds.size and season.finds[index].fate is none
}

// How an object that was on the slope may stand once a shift has left the ice as `ice`. No two
// fates fit the same object, apart from a loose one in the last row, which depends on the stream.
pub spec fn has_due_fate(found: Find, ice: Layer, end: Ending) -> Bool {
  is_rotten = any part in found.parts { part.condition == 0 }
  match found.fate {
    none => not is_rotten and (end == :calm or (end == :storm and not is_loose(found, ice)))
    some(:saved) => false
    some(:buried) => not is_rotten and end == :last and not is_loose(found, ice)
    some(:lost(:left_out)) => not is_rotten and end != :calm and is_loose(found, ice)
    some(:lost(:rotted)) => is_rotten
    some(:lost(:swept_away)) => not is_rotten
      and is_loose(found, ice)
      and any part in found.parts { part.cell.row == grid.rows - 1 }
  }
}

pub spec fn is_no_sounder(was: Find, now: Find) -> Bool {
  now.parts.size == was.parts.size
    and every i, part in was.parts { now.parts[i].condition <= part.condition }
}

// Light harms what no blanket covers, and running water harms whatever it crosses.
pub spec fn harshness(cell: Cell, season: Season, flow: Layer) -> Int {
  require season.shift < length(season.schedule)

  today = season.schedule.weather(season.shift)
  light = if is_shaded(cell, season) { 0 } else { today.degrees * today.sky.glare }
  light + flow.at(cell) / 12
}

pub spec fn is_shaded(cell: Cell, season: Season) -> Bool {
  any piece: Piece {
    piece.tool == :blanket and season.kit.plots.get(piece) is some(plot) and plot.covers(cell)
  }
}

// Each bare part has lost what its square's harm costs its material, and the others nothing.
pub spec fn is_worn(was: Find, now: Find, ice: Layer, harm: fn(Cell) -> Int) -> Bool {
  now.parts.size == was.parts.size and every i, part in was.parts {
    damage = if is_bare(part, ice) {
      max(0, harm(part.cell) * was.kind.material.frailty / 4)
    } else {
      0
    }

    now.parts[i].condition == max(0, part.condition - damage)
  }
}

// A loose object that hasn't rotted goes up to three rows with the water, and any other stays put.
pub spec fn is_carried(was: Find, now: Find, melt: Thaw) -> Bool {
  floats = is_loose(was, melt.ice) and now.fate != :lost(:rotted)
  whereabouts(now) == course(was, melt, if floats { 3 } else { 0 })
}

pub spec fn is_in_a_strong_stream(found: Find, flow: Layer) -> Bool {
  any part in found.parts { flow.at(part.cell) >= found.kind.material.heft }
}

// In these three, none stands for the river.
pub spec fn whereabouts(found: Find) -> [Cell]? {
  if found.fate == :lost(:swept_away) { none } else { squares_of(found) }
}

pub spec fn course(found: Find, melt: Thaw, steps: Int) -> [Cell]? {
  claim if result is some(squares) { squares.size == found.parts.size }

  if steps <= 0 { return squares_of(found) }
  downstream(try course(found, melt, steps - 1), found.kind.material.heft, melt)
}

// It follows the strongest stream that crosses it, but goes straight down if the edge is in the
// way.
pub spec fn downstream(squares: [Cell], heft: Int, melt: Thaw) -> [Cell]? {
  wettest = squares.max_by(cell => melt.flow.at(cell)) else return squares
  if melt.flow.at(wettest) < heft { return squares }
  if any cell in squares { cell.row == grid.rows - 1 } { return none }
  across = (thaw.outlet(wettest, melt.surface) else wettest).column - wettest.column
  has_room = every cell in squares { 0 <= cell.column + across < grid.columns }
  squares.map(cell => Cell {
    column: cell.column + (if has_room { across } else { 0 }),
    row: cell.row + 1,
  })
}

pub spec fn is_on(piece: Piece, found: Find, season: Season) -> Bool {
  season.kit.plots.get(piece) is some(plot) and any part in found.parts {
    plot.covers(part.cell) and can_help(piece.tool, part, season)
  }
}

pub spec fn can_help(tool: Tool, part: Part, season: Season) -> Bool {
  tool == :blanket or not (is_bare(part, season.ice) or is_shaded(part.cell, season))
}

// Whether a shift that leaves the object as `one` is worse than a shift that leaves it as `other`.
// Lost is worse than washed downhill, which is worse than staying put.
pub spec fn is_worse(was: Find, one: Find, other: Find) -> Bool {
  other.fate is not some(:lost(_))
    and (one.fate is some(:lost(_))
      or (squares_of(one) != squares_of(was) and squares_of(other) == squares_of(was)))
}
