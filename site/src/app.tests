import test_tabs
import ./playing { color, end_shifts, is_red, open_game }

with test_tabs

test "the ice shrinks back from the slope as the shifts go by" {
  set_time_limit(120s)
  tab = open_game()
  expect color(tab, 250.0, 590.0).r > 150
  end_shifts(tab, 12)
  expect tab.is_visible("Sunday morning")
  expect color(tab, 250.0, 590.0).r < 150
}

test "a double click ends only one shift" {
  tab = open_game()
  tab.double_click("End the shift")
  expect tab.is_visible("Monday afternoon")
}

test "the mitten's exposed end is drawn red, and its frozen end as a shadow" {
  tab = open_game()
  expect is_red(color(tab, 320.0, 216.0))
  frozen = color(tab, 322.0, 182.0)
  expect frozen.r < frozen.b < 235
}
