// The week has a morning and an afternoon shift on each day, and its weather is known in advance.

// `rainfall` is the water that falls on each square, and `glare` scales the harm that daylight
// does.
pub table Sky | label: Str | rainfall: Int | glare: Size {
  sun         | "Sun"      | 0             | 2
  cloud       | "Cloud"    | 0             | 1
  rain        | "Rain"     | 8             | 0
}

// `hours` is how long the field leader has for photographing and lifting.
pub data Weather { sky: Sky, degrees: Size, hours: Size }

pub const week: List<Weather> = [
  morning(:cloud, 4), afternoon(:sun, 7),
  morning(:sun, 5), afternoon(:sun, 9),
  morning(:cloud, 6), afternoon(:sun, 11),
  morning(:sun, 8), afternoon(:sun, 14),
  morning(:rain, 7), afternoon(:rain, 9),
  morning(:sun, 9), afternoon(:sun, 15),
  morning(:sun, 7), afternoon(:cloud, 3),
]

pub const shift_count = 14

pub const days: List<Text> = [
  "Monday", "Tuesday", "Wednesday", "Thursday", "Friday", "Saturday", "Sunday",
]

fn morning(sky: Sky, degrees: Size) -> Weather { Weather { sky, degrees, hours: 3 } }

fn afternoon(sky: Sky, degrees: Size) -> Weather { Weather { sky, degrees, hours: 2 } }

pub fn shift_name(shift: Int) -> Text {
  "{days[shift / 2]} {if shift % 2 == 0 { "morning" } else { "afternoon" }}"
}

expect week.size == shift_count
expect shift_name(0) == "Monday morning" and shift_name(13) == "Sunday afternoon"
