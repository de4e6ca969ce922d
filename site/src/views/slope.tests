import test_tabs { BrowserTab, css, wait }
import ../playing { click_slope, open_after, tap_slope }

with test_tabs

// A phone is 390 wide and is tapped. Anything wider is clicked.
fn press(tab: BrowserTab, width: Int, x: F64, y: F64) {
  if width == 390 { tap_slope(tab, x, y) } else { click_slope(tab, x, y) }
}

fn show_at(tab: BrowserTab, width: Int) {
  tab.resize(width, 800)
  wait(1s)
}

test "the crossbar's flag selects the crossbar, though it stands over the tow rope" {
  set_time_limit(120s)
  (tab, width) = (open_after(6), each(1280, 390))
  show_at(tab, width)
  press(tab, width, 608.0, 282.0)
  tab.click("Photograph")
  expect tab.texts(css(".find:has([aria-label=photographed]) .name")) == ["Sled crossbar"]
  expect tab.is_visible("2 hours to photograph or lift")
}
