import test_tabs { BrowserTab, css }
import ../playing { expedition_on, open_game, week_on }
import ../rules/grid { Plot }
import ../rules/samples { idle_expedition }

with test_tabs

fn expect_in_full_view(tab: BrowserTab, width: F64, height: F64) {
  expect_clear(tab, width, height, [
    css(".forecast"), css("#slope"), css(".notice"), "Shade", "Dig", "Photograph", "Lift",
    css("footer"),
  ])
  expect_clear(tab, width, height, ["Undo", "Wide shot", css("#end-shift")])
}

// Each of these is wholly in the window, clear of the others, and wide enough for what it holds.
fn expect_clear(tab: BrowserTab, width: F64, height: F64, targets: List<Text>) {
  boxes = targets.map(target => tab.bounding_box(target))
  for i, box in boxes {
    expect box.x >= 0.0 and box.x + box.width <= width
    expect box.y >= 0.0 and box.y + box.height <= height
    expect not boxes[..i].any(other => other.overlaps(box))
    expect not tab.overflows_horizontally(targets[i])
  }
}

test "the page fits a phone" {
  tab = open_game()
  tab.resize(360, 740)
  expect not tab.overflows_horizontally(css("html"))
}

test "a phone's first screen has the slope, the advice and every order in full view" {
  tab = open_game()
  tab.resize(390, 800)
  expect tab.has_text(css(".advice"), "press Dig")
  expect_in_full_view(tab, 390.0, 800.0)
}

test "on a phone they stay in full view through a week of news, advice and toasts" {
  set_time_limit(120s)
  tab = open_game(
    save: `{"patch":0,"best_scores":[]}`,
    width: 390,
    has_touch_screen: each(false, true),
  )
  for _ in 0..14 {
    expect_in_full_view(tab, 390.0, 800.0)

    // A second photograph is refused, in a toast.
    for _ in 0..2 { tab.press("p") }
    orders = tab.bounding_box(css(".jobs"))
    expect not tab.bounding_boxes(css(".toast")).any(toast => toast.overlaps(orders))
    tab.press("e")
    test_tabs.wait(1500ms)
  }
}

test "a phone's first morning of an expedition has the advice and every order in full view" {
  tab = open_game(save: expedition_on(11, []))
  tab.resize(390, 800)
  expect tab.has_text(css(".advice"), "press Dig")
  expect_in_full_view(tab, 390.0, 800.0)
}

test "Wide shot fits beside the longest ending, on a narrow phone or a wide tablet" {
  set_time_limit(120s)
  width = each(320, 1280)
  tab = open_game(
    save: expedition_on(11, idle_expedition(19)),
    width: width,
    has_touch_screen: true,
  )
  expect_clear(tab, F64(width), 800.0, ["Undo", "Wide shot", "End the expedition"])
  expect not tab.overflows_horizontally(css("footer"))
}

test "the orders wrap on a narrow phone" {
  tab = open_game()
  tab.resize(320, 640)
  expect not tab.overflows_horizontally(css(".page"))
}

test "the duty of a blanket that guards a find isn't cut off, and doesn't move the orders" {
  tab = open_game(save: week_on(7, [:end_shift, :place(:blanket_a, Plot { column: 5, row: 7 })]))
  tab.resize(each(390, 1280), 800)
  label = css(".duty", text: "guards find 1")
  (duty, button) = (tab.bounding_box(label), tab.bounding_box("Move Blanket A"))
  expect button.x <= duty.x and duty.x + duty.width <= button.x + button.width
  expect button.y <= duty.y and duty.y + duty.height <= button.y + button.height
  expect not tab.overflows_horizontally(label)
  expect button.y + button.height <= tab.bounding_box(css("footer")).y
  orders = tab.bounding_box(css(".jobs"))
  tab.click("Undo")
  expect (tab.bounding_box(css(".jobs")).y - orders.y).abs() < 1.0
}

// This leaves out the guide, which explains both kinds of game.
fn expect_no_word_of_a_week(tab: BrowserTab) {
  expect not tab.screen().replace("Play a week here", "").lower_ascii().contains("week")
  expect tab.count(css("[aria-label*=week]")) == 0
}

test "a whole expedition fits a phone, and is never called a week" {
  set_time_limit(240s)
  tab = open_game(
    save: `{"patch":11,"kind":"expedition"}`,
    width: 390,
    has_touch_screen: each(false, true),
  )
  for shift in 0..20 {
    if shift is 7 | 14 {
      expect not tab.overflows_horizontally(css("html"))
      expect_no_word_of_a_week(tab)
      tab.click("Return next summer")
    }

    expect tab.is_visible(["First summer", "Second summer", "Third summer"][shift / 7])
    if shift is 0 | 6 | 13 { expect tab.is_visible(css(".advice")) }
    expect_in_full_view(tab, 390.0, 800.0)
    expect_no_word_of_a_week(tab)
    tab.press("e")
    test_tabs.wait(1500ms)
  }

  expect tab.is_visible("An empty case")
  expect_no_word_of_a_week(tab)
}

// Of the first 1,500 patches, this one has the most news as its second late summer begins.
test "on a phone the longest news of a storm leaves the advice and the orders in full view" {
  set_time_limit(120s)
  tab = open_game(save: expedition_on(577, idle_expedition(12)), width: 390, has_touch_screen: true)
  playing.end_shifts(tab, 1)
  expect tab.texts(css(".news"))[0].size > 200
  expect_in_full_view(tab, 390.0, 800.0)

  // Where it takes more lines than there's room for, it's the news that scrolls.
  tab.resize(320, 800)
  (advice, notice) = (tab.bounding_box(css(".advice")), tab.bounding_box(css(".notice")))
  expect notice.height < 112.0 and advice.y + advice.height <= notice.y + notice.height + 0.5
}
