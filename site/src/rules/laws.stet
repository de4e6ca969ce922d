// The terms in which `Season.play` makes its claims. None of this runs. It's written without the
// code's own helpers, such as `is_free`, so that one slip can't change both a rule and its check.
import ./find { Find, Part }
import ./grid { Cell, Layer }
import ./season { Move, Season }
import ./weather { shift_count }

pub spec fn is_bare(part: Part, ice: Layer) -> Bool { ice.at(part.cell) <= part.level }

pub spec fn shows(found: Find, ice: Layer) -> Bool {
  any part in found.parts { is_bare(part, ice) }
}

pub spec fn is_loose(found: Find, ice: Layer) -> Bool {
  every part in found.parts { is_bare(part, ice) }
}

pub spec fn squares_of(found: Find) -> [Cell] { found.parts.map(part => part.cell) }

pub spec fn is_untouched(found: Find) -> Bool {
  found.fate is none
    and found.photo is none
    and squares_of(found) == found.origin
    and every part in found.parts { part.condition == 100 }
}

// What's wholly under ice hasn't been lost or photographed. What's partly under ice hasn't been
// saved or moved. And each part that's under ice is in perfect condition.
pub spec fn is_kept_safe(found: Find, ice: Layer) -> Bool {
  (shows(found, ice) or (found.fate is not some(:lost(_)) and found.photo is none))
    and (is_loose(found, ice) or (found.fate != :saved and squares_of(found) == found.origin))
    and every part in found.parts { is_bare(part, ice) or part.condition == 100 }
}

pub spec fn is_allowed(week: Season, move: Move) -> Bool {
  week.shift < shift_count and match move {
    :photograph(i) => can_attend_to(week, i)
      and week.finds[i].photo is none
      and squares_of(week.finds[i]) == week.finds[i].origin
      and shows(week.finds[i], week.ice)
    :lift(i) => can_attend_to(week, i) and is_loose(week.finds[i], week.ice)
    :place(_, _) | :recall(_) | :end_shift => true
  }
}

spec fn can_attend_to(week: Season, index: Int) -> Bool {
  week.hours > 0 and 0 <= index < week.finds.size and week.finds[index].fate is none
}

// How an object that was on the slope may stand once a shift has left the ice as `ice`. No two
// fates fit the same object, apart from a loose one in the last row, which depends on the stream.
pub spec fn has_due_fate(found: Find, ice: Layer, is_last: Bool) -> Bool {
  is_rotten = any part in found.parts { part.condition == 0 }
  match found.fate {
    none => not is_rotten and not is_last
    some(:saved) => false
    some(:buried) => not is_rotten and is_last and not is_loose(found, ice)
    some(:lost(:left_out)) => not is_rotten and is_last and is_loose(found, ice)
    some(:lost(:rotted)) => is_rotten
    some(:lost(:swept_away)) => not is_rotten
      and is_loose(found, ice)
      and any part in found.parts { part.cell.row == grid.rows - 1 }
  }
}

pub spec fn is_no_sounder(was: Find, now: Find) -> Bool {
  now.parts.size == was.parts.size
    and every i, part in was.parts { now.parts[i].condition <= part.condition }
}
