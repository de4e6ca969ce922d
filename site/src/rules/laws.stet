// The terms in which `Season.play` makes its claims. None of this runs. It's written without the
// code's own helpers, such as `is_free`, so that one slip can't change both a rule and its check.
import ./find { Find, Part }
import ./grid { Cell, Layer }
import ./season { Move, Season }
import ./weather { shift_count }

pub spec fn is_bare(part: Part, ice: Layer) -> Bool { ice.at(part.cell) <= part.level }

pub spec fn shows(found: Find, ice: Layer) -> Bool {
  any part in found.parts { is_bare(part, ice) }
}

pub spec fn is_loose(found: Find, ice: Layer) -> Bool {
  every part in found.parts { is_bare(part, ice) }
}

pub spec fn squares_of(found: Find) -> [Cell] { found.parts.map(part => part.cell) }

pub spec fn is_allowed(week: Season, move: Move) -> Bool {
  week.shift < shift_count and match move {
    :photograph(i) => can_attend_to(week, i)
      and week.finds[i].photo is none
      and squares_of(week.finds[i]) == week.finds[i].origin
      and shows(week.finds[i], week.ice)
    :lift(i) => can_attend_to(week, i) and is_loose(week.finds[i], week.ice)
    :place(_, _) | :recall(_) | :end_shift => true
  }
}

spec fn can_attend_to(week: Season, index: Int) -> Bool {
  week.hours > 0 and 0 <= index < week.finds.size and week.finds[index].fate is none
}
