// Each day has a morning and an afternoon shift, and all the weather is known in advance.

// `rainfall` is the water that falls on each square, and `glare` scales the harm that daylight
// does.
pub table Sky | label: Str | rainfall: Int | glare: Size {
  sun         | "Sun"      | 0             | 2
  cloud       | "Cloud"    | 0             | 1
  rain        | "Rain"     | 8             | 0
}

// `hours` is how long the field leader has for photographing and lifting.
pub data Weather { sky: Sky, degrees: Size, hours: Size }

pub const week: List<Weather> = [
  morning(:cloud, 4), afternoon(:sun, 7),
  morning(:sun, 5), afternoon(:sun, 9),
  morning(:cloud, 6), afternoon(:sun, 11),
  morning(:sun, 8), afternoon(:sun, 14),
  morning(:rain, 7), afternoon(:rain, 9),
  morning(:sun, 9), afternoon(:sun, 15),
  morning(:sun, 7), afternoon(:cloud, 3),
]

pub const shifts_in_week = 14

// The summers of an expedition follow in this order, going round.
pub table Summer | label: Str {
  bright         | "Bright"
  gray           | "Gray"
  wet            | "Wet"
}

// There's a sky and a temperature for each shift from Monday morning to Wednesday afternoon.
table skies(summer: Summer) -> List<(Sky, Size)> {
  :bright => [(:sun, 3), (:sun, 6), (:sun, 4), (:sun, 7), (:sun, 4), (:sun, 6)]
  :gray   => [(:cloud, 2), (:cloud, 4), (:cloud, 3), (:sun, 5), (:cloud, 2), (:cloud, 4)]
  :wet    => [(:cloud, 3), (:rain, 5), (:rain, 4), (:rain, 6), (:cloud, 3), (:sun, 5)]
}

// The number of shifts for which the crew is there each summer.
pub const crew_shifts = 6

const late_summer = Weather { sky: :sun, degrees: 22, hours: 0 }

// `shift` counts from this summer's Monday morning.
pub fn Summer.weather(self, shift: Int) -> Weather {
  require 0 <= shift <= crew_shifts

  if shift == crew_shifts { return late_summer }
  (sky, degrees) = skies(self)[shift]
  Weather { sky, degrees, hours: if shift % 2 == 0 { 2 } else { 1 } }
}

pub const days: List<Text> = [
  "Monday", "Tuesday", "Wednesday", "Thursday", "Friday", "Saturday", "Sunday",
]

fn morning(sky: Sky, degrees: Size) -> Weather { Weather { sky, degrees, hours: 3 } }

fn afternoon(sky: Sky, degrees: Size) -> Weather { Weather { sky, degrees, hours: 2 } }

pub fn shift_name(shift: Int) -> Text {
  "{days[shift / 2]} {if shift % 2 == 0 { "morning" } else { "afternoon" }}"
}

expect week.size == shifts_in_week
expect shift_name(0) == "Monday morning" and shift_name(13) == "Sunday afternoon"
