import test_tabs { BrowserTab, css }
import ./playing { dig_out, end_shifts, expedition_on, marked, open_game, select, week_on }
import ./rules/grid { Plot }
import ./rules/samples { idle_expedition, idle_week }

with test_tabs

fn looks_ready(tab: BrowserTab) -> Bool { tab.count(css("#wide-shot:not(.unready)")) == 1 }

fn expect_refusal(tab: BrowserTab, reason: Str) {
  saved = tab.stored(:local, "journal")
  expect not looks_ready(tab) and not tab.is_visible(reason)
  tab.click("Wide shot")
  expect tab.is_visible(reason) and tab.stored(:local, "journal") == saved
}

test "a wide shot photographs the three finds that show, and outlasts a reload" {
  set_time_limit(120s)
  tab = open_game()
  expect looks_ready(tab)
  tab.click("Wide shot")
  expect tab.is_visible("Photographed finds 1, 2 and 3.")
  expect tab.is_visible("1 hour to photograph or lift")
  for number in [1, 2, 3] {
    select(tab, number)
    expect tab.has_text(css(".state"), "photographed in place")
  }

  expect marked(tab) == ["1", "2", "3"] and tab.count(css(".find")) == 5
  expect_refusal(tab, "A wide shot takes 2 hours.")
  select(tab, 2)
  tab.click("Photograph")
  expect tab.is_visible("You already have its photograph.")
  tab.reload()
  expect marked(tab) == ["1", "2", "3"] and tab.is_visible("1 hour to photograph or lift")
}

test "W leaves out a find that has its photograph, and one Undo takes back just the wide shot" {
  tab = open_game()
  select(tab, 2)
  tab.click("Photograph")
  tab.press("w")
  expect tab.is_visible("Photographed finds 1 and 3.")
  expect tab.is_visible("0 hours to photograph or lift")
  tab.click("Undo")
  expect tab.is_visible("2 hours to photograph or lift") and marked(tab) == ["2"]
}

test "a wide shot has to wait for a second new find" {
  set_time_limit(120s)
  tab = open_game()
  tab.click("Wide shot")
  end_shifts(tab, 2)
  expect tab.is_visible("Tuesday morning")
  expect_refusal(tab, "A wide shot needs at least two finds to photograph.")
  expect tab.is_visible("3 hours to photograph or lift") and tab.is_disabled("Undo")
  end_shifts(tab, 1)
  tab.click("Wide shot")
  expect tab.is_visible("Photographed finds 4 and 5.")
  expect tab.is_visible("0 hours to photograph or lift")
}

test "an expedition has time for a wide shot only in the morning" {
  set_time_limit(120s)
  tab = open_game(save: expedition_on(11, []))
  end_shifts(tab, 1)
  expect_refusal(tab, "A wide shot takes 2 hours.")
  end_shifts(tab, 5)
  expect tab.is_visible("Late summer")
  expect_refusal(tab, "A wide shot takes 2 hours.")
  end_shifts(tab, 1)
  tab.click("Return next summer")
  tab.click("Wide shot")
  expect tab.is_visible("Photographed finds 3, 6, 7, 8, 9, 10 and 11.")
}

test "W does nothing in winter or at the case" {
  set_time_limit(120s)
  (shifts, heading) = each((7, "First winter"), (20, "An empty case"))
  tab = open_game(save: expedition_on(11, idle_expedition(shifts)))
  saved = tab.stored(:local, "journal")
  tab.press("w")
  expect tab.is_visible(heading) and tab.count(css(".toast")) == 0
  expect tab.stored(:local, "journal") == saved
}

test "wide shots from two summers prove that the sandals belong together" {
  set_time_limit(240s)
  tab = open_game(save: expedition_on(11, []))
  tab.click("Wide shot")
  dig_out(tab, 1, [:ingrid], Plot { column: 13, row: 6 }, 1)
  end_shifts(tab, 6)
  for button in ["Return next summer", "Wide shot"] { tab.click(button) }
  expect tab.is_visible("Photographed finds 6, 7, 8, 9, 10 and 11.")
  dig_out(tab, 8, [:ingrid, :tomas], Plot { column: 12, row: 6 }, 2)
  end_shifts(tab, 5)
  expect tab.texts(css(".score")) == ["115"]
  expect tab.texts(css(".bonus")) == ["The left sandal and the right sandal belong together: +40"]
  tab.click("Return next summer")
  end_shifts(tab, 6)
  expect tab.texts(css(".score")) == ["115"]
  expect tab.texts(css(".group h2")) == ["The traveler, about AD 300"]
  expect tab.texts(css(".group .caption"))
    == ["Left sandal · 97% · +49", "Right sandal · 52% · +26"]
  expect tab.is_visible("The knife stays in the ice.")
}

test "a wide shot doesn't name or mark the ladle once it has washed out of place" {
  set_time_limit(120s)
  tab = open_game(save: week_on(11, idle_week(8)))
  select(tab, 10)
  tab.press("w")
  expect tab.is_visible("Photographed finds 1, 3, 4, 6, 7, 8, 9, 11, 12 and 13.")
  expect marked(tab) == ["1", "3", "4", "6", "7", "8", "9", "11", "12", "13"]
  expect tab.is_visible("Free to lift, washed out of place.")
}

test "Wide shot is there when no find is in sight to be selected" {
  set_time_limit(120s)
  tab = open_game(save: expedition_on(293, idle_expedition(18)))
  expect tab.is_visible("Nothing more is showing on the slope.") and tab.count(css(".page")) == 0
  expect_refusal(tab, "A wide shot needs at least two finds to photograph.")
}

test "a tab that's behind doesn't report a wide shot that it has dropped" {
  tab = open_game()
  tab.store(:local, "journal", `{"moves":[{"photograph":0}]}`, is_heard: false)
  tab.press("w")
  expect not tab.screen().contains("Photographed finds") and marked(tab) == ["1"]
  tab.press("w")
  expect tab.is_visible("Photographed finds 2 and 3.")
}
