import test_tabs { css, open_tab, wait }

with test_tabs

test "the ice shrinks back from the slope as the shifts go by" {
  tab = open_tab("/")
  tab.set_frame_rate(2)
  wait(1s)
  scale = tab.bounding_box(css("#slope")).width / 1000.0
  expect tab.color_at(css("#slope"), 250.0 * scale, 590.0 * scale).r > 150
  for _ in 0..12 {
    tab.click("End the shift")
    wait(2s)
  }

  expect tab.is_visible("Sunday morning")
  expect tab.color_at(css("#slope"), 250.0 * scale, 590.0 * scale).r < 150
}

test "a double click ends only one shift" {
  tab = open_tab("/")
  tab.double_click("End the shift")
  expect tab.is_visible("Monday afternoon")
}
