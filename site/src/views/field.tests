import test_tabs { BrowserTab, css }
import ../playing { open_game }

with test_tabs

// Each of these is wholly in the window, clear of the others, and wide enough for what it holds.
fn expect_in_full_view(tab: BrowserTab, width: F64, height: F64) {
  targets: List<Text> = [
    css("#slope"), css(".notice"), "Shade", "Dig", "Photograph", "Lift", css("footer"),
  ]
  boxes = targets.map(target => tab.bounding_box(target))
  for i, box in boxes {
    expect box.x >= 0.0 and box.x + box.width <= width
    expect box.y >= 0.0 and box.y + box.height <= height
    expect not boxes[..i].any(other => other.overlaps(box))
    expect not tab.overflows_horizontally(targets[i])
  }
}

test "a phone's first screen has the slope, the advice and every order in full view" {
  tab = open_game()
  tab.resize(390, 800)
  expect tab.has_text(css(".advice"), "press Dig")
  expect_in_full_view(tab, 390.0, 800.0)
}

test "on a phone they stay in full view all week, whatever the page has to say" {
  set_time_limit(120s)
  tab = test_tabs.open_blank_tab()
  if each(false, true) { tab.add_touch_screen() }
  tab.resize(390, 800)
  tab.store(:local, "journal", `{"patch":0,"best_scores":[]}`)
  tab.visit("/")
  tab.set_frame_rate(1)
  for _ in 0..14 {
    expect_in_full_view(tab, 390.0, 800.0)

    // A second photograph is refused, in a toast.
    for _ in 0..2 { tab.press("p") }
    orders = tab.bounding_box(css(".jobs"))
    expect not tab.bounding_boxes(css(".toast")).any(toast => toast.overlaps(orders))
    tab.press("e")
    test_tabs.wait(1500ms)
  }
}
