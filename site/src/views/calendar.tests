import test_tabs { css }
import ../playing { end_shifts, expedition_on, open_game }
import ../rules/samples { idle_expedition }

with test_tabs

test "the calendar marks the shift, and gives its weather" {
  tab = open_game()
  end_shifts(tab, 1)
  expect tab.texts(css(".shift")).join(" ") == "4° 7° 5° 9° 6° 11° 8° 14° 7° 9° 9° 15° 7° 3°"
  expect tab.attribute(css(".shift.now"), "aria-label") == "Monday afternoon: Sun, 7 degrees"
}

test "an expedition's calendar has just this summer, and the third has no late summer" {
  set_time_limit(120s)
  (shifts, name, sort, degrees, now) = each(
    (6, "First summer", "Wet · 1 of 3", "3° 5° 4° 6° 3° 5° 22°", "Late summer: Sun, 22 degrees"),
    (
      8,
      "Second summer",
      "Bright · 2 of 3",
      "3° 6° 4° 7° 4° 6° 22°",
      "Monday afternoon: Sun, 6 degrees",
    ),
    (
      18,
      "Third summer",
      "Gray · 3 of 3",
      "2° 4° 3° 5° 2° 4°",
      "Wednesday morning: Cloud, 2 degrees",
    ),
  )
  tab = open_game(save: expedition_on(11, idle_expedition(shifts)))
  expect tab.is_visible(name) and tab.is_visible(sort)
  expect tab.texts(css(".shift")).join(" ") == degrees
  expect tab.attribute(css(".shift.now"), "aria-label") == now
}
