import test_tabs { css, open_tab }

test "white ice lies on dark ground" with test_tabs {
  tab = open_tab("/")
  expect tab.color_at(css("canvas"), 500.0, 330.0).b > 220
  expect tab.color_at(css("canvas"), 20.0, 660.0).b < 150
}
