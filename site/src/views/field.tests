import test_tabs { BrowserTab, css }
import ../playing { open_game }

with test_tabs

// Each of these is wholly in the window, clear of the others, and wide enough for what it holds.
fn expect_in_full_view(tab: BrowserTab, width: F64, height: F64) {
  targets: List<Text> = [
    css("#slope"), css(".notice"), "Shade", "Dig", "Photograph", "Lift", css("footer"),
  ]
  boxes = targets.map(target => tab.bounding_box(target))
  for i, box in boxes {
    expect box.x >= 0.0 and box.x + box.width <= width
    expect box.y >= 0.0 and box.y + box.height <= height
    expect not boxes[..i].any(other => other.overlaps(box))
    expect not tab.overflows_horizontally(targets[i])
  }
}

test "a phone's first screen has the slope, the advice and every order in full view" {
  tab = open_game()
  tab.resize(390, 800)
  expect tab.has_text(css(".advice"), "press Dig")
  expect_in_full_view(tab, 390.0, 800.0)
}
