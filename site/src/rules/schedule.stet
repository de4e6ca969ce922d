// The shifts that make up a game. They're numbered from 0, straight through an expedition's
// summers.
import json { Json }
import ./weather { Summer, Weather, crew_shifts }

pub type GameKind = week | expedition
pub GameKind is Json

pub const summer_count = 3

// The last summer is one shorter than this, since it has no late summer.
const shifts_per_summer = crew_shifts + 1

pub type Schedule = week | expedition(first: Summer)

// A storm takes whatever lies loose. The `last` shift has one too, and then buries the rest.
pub type Ending = calm | storm | last

pub fn for_patch(number: Int, kind: GameKind) -> Schedule {
  match kind {
    :week => :week
    :expedition => :expedition(Summer.all[number.floor_mod(Summer.all.size)])
  }
}

pub fn Schedule.shift_count(self) -> Int {
  if self == :week { weather.shifts_in_week } else { summer_count * shifts_per_summer - 1 }
}

// The summer that a shift is in, counting from 0.
pub fn Schedule.year(self, shift: Int) -> Int {
  if self == :week { 0 } else { shift / shifts_per_summer }
}

// The shifts of one summer, or all those of a week.
pub fn Schedule.shifts_of(self, year: Int) -> List<Int> {
  List.filled_by(@shift_count(), shift => shift).filter(shift => @year(shift) == year)
}

// A week isn't any of the three sorts of summer.
pub fn Schedule.summer(self, year: Int) -> Summer? {
  :expedition(first) = self else return none
  Summer.all[(Int(first) + year).floor_mod(Summer.all.size)]
}

// The number of shifts since the last Monday morning.
pub fn Schedule.since_monday(self, shift: Int) -> Int {
  if self == :week { shift } else { shift % shifts_per_summer }
}

pub fn Schedule.is_late_summer(self, shift: Int) -> Bool {
  self != :week and shift < @shift_count() and @since_monday(shift) == crew_shifts
}

pub fn Schedule.weather(self, shift: Int) -> Weather {
  require 0 <= shift < @shift_count()

  summer = @summer(@year(shift)) else return weather.week[shift]
  summer.weather(@since_monday(shift))
}

pub fn Schedule.ending(self, shift: Int) -> Ending {
  if shift == @shift_count() - 1 { return :last }
  if @is_late_summer(shift) or @is_late_summer(shift + 1) { :storm } else { :calm }
}

pub fn Schedule.shift_name(self, shift: Int) -> Text {
  if @is_late_summer(shift) { "Late summer" } else { weather.shift_name(@since_monday(shift)) }
}
