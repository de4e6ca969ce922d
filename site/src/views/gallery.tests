import test_tabs { BrowserTab, css }
import ../playing { dig_out, end_shifts, expedition_on, finish_week, open_game, rescue, select }
import ../rules/grid { Plot }
import ../rules/samples { aimless_expedition, idle_expedition }

with test_tabs

test "a week with nothing lifted ends in an empty case, and the next patch starts afresh" {
  set_time_limit(120s)
  tab = open_game()
  end_shifts(tab, 14)
  expect tab.is_visible("An empty case") and tab.is_visible("Nothing was lifted")
  expect tab.count(css(".absent li")) == 15
  expect tab.is_visible("The knife waits for another summer.")
  tab.click("Go to a new patch")
  expect tab.is_visible("Monday morning") and tab.is_visible("1. Sled crossbar")
}

// This is the first rescue in README.md.
test "a single photographed find fills a drawer, and has no owner" {
  set_time_limit(120s)
  tab = open_game()
  for key in ["d", "p", "e"] { tab.press(key) }
  test_tabs.wait(2s)
  expect tab.is_visible("The left sandal came free.")
  tab.press("l")
  expect tab.is_visible("Saved, photographed in place.")
  end_shifts(tab, 13)
  expect tab.is_visible("A drawer in the storeroom") and tab.texts(css(".score")) == ["49"]
  expect tab.texts(css(".tally")) == ["1 saved · 13 lost · 1 buried"]
  expect tab.texts(css(".strays h2")) == ["Owners unknown"]
  expect tab.texts(css(".strays .caption")) == ["Left sandal · 97% · +49"]
  expect tab.texts(css(".strays small")) == ["photographed, but alone"]
}

test "the case groups what was photographed together, and adds up the points" {
  set_time_limit(120s)
  tab = open_game()
  for number in [1, 2, 3, 4] { rescue(tab, number) }
  rescue(tab, 6, photographs: false)
  for number in [7, 8] { rescue(tab, number) }
  finish_week(tab)

  // A mitten is worth 60, an arrow or a crossbar 40, and the others here 50.
  expect tab.texts(css(".group h2")) == ["The traveler, about AD 300", "The child, about AD 850"]
  expect tab.texts(css(".group .caption")) == [
    "Left sandal · 97% · +49",
    "Right sandal · 48% · +24",
    "Red mitten · 71% · +43",
    "Toy horse · 54% · +27",
  ]
  expect tab.texts(css(".strays .caption"))
    == ["Sled runner · 74% · +37", "Arrow · 65% · +26", "Sled crossbar · 69% · +28"]
  expect tab.texts(css(".strays small"))
    == ["photographed, but alone", "photographed, but alone", "not photographed"]
  expect tab.texts(css(".bonus"))
    == ["Proved to belong together: +40", "Proved to belong together: +40"]
  expect tab.texts(css(".score")) == ["{49 + 24 + 43 + 27 + 37 + 26 + 28 + 2 * 40}"]
  expect tab.texts(css(".tally")) == ["7 saved · 7 lost · 1 buried"]
  expect tab.has_text(css("[aria-label=Lost]"), "The tow rope rotted away.")
  expect tab.is_visible("The knife waits for another summer.")
  tab.reload()
  expect tab.texts(css(".best")) == ["Your best here: 314"]
  tab.click("Try this patch again")
  expect tab.is_visible("Monday morning") and tab.is_visible("1. Left sandal")
  expect (tab.stored(:local, "journal") else "").contains("[[11,314]]")
}

test "an idle expedition buries only the knife, and the next game is an expedition too" {
  set_time_limit(120s)
  (button, first_summer, number) =
    each(("Try this patch again", "Wet · 1 of 3", 11), ("Go to a new patch", "Bright · 1 of 3", 12))
  tab = open_game(save: expedition_on(11, idle_expedition(19)))
  expect tab.has_text(css(".advice"), "A storm comes tonight.")
  tab.click("End the expedition")
  test_tabs.wait(2s)
  expect tab.texts(css(".tally")) == ["0 saved · 14 lost · 1 buried"]
  expect tab.is_visible("The knife stays in the ice.")
  tab.click(button)
  expect tab.is_visible(first_summer) and playing.saved_journal(tab).patch == number
}

test "a week's case names no summer, and offers an expedition on its patch" {
  set_time_limit(120s)
  tab = open_game(save: samples.old_save.utf8_lossy())
  expect tab.count(css(".caption")) == 7 and tab.count(css(".lifted")) == 0
  tab.click("Start an expedition here")
  expect tab.is_visible("Wet · 1 of 3") and playing.saved_journal(tab).best_scores.get(11) == 322
}

// Lifts the left sandal in the first summer, and the right one in the second.
fn bring_down_both_sandals(tab: BrowserTab) {
  select(tab, 1)
  tab.click("Photograph")
  dig_out(tab, 1, [:ingrid], Plot { column: 13, row: 6 }, 1)
  end_shifts(tab, 6)
  expect tab.texts(css("[aria-label='Saved so far'] li")) == ["Left sandal · 97% · +49"]
  expect tab.has_text(css(".tally"), "1 saved ·") and tab.texts(css(".score")) == ["49"]
  expect playing.saved_journal(tab).best_expeditions.size == 0
  tab.click("Return next summer")
  select(tab, 8)
  tab.click("Photograph")
  dig_out(tab, 8, [:ingrid, :tomas], Plot { column: 12, row: 6 }, 2)
  end_shifts(tab, 5)
  expect tab.texts(css(".score")) == ["115"]
  expect tab.texts(css(".bonus")) == ["The left sandal and the right sandal belong together: +40"]
  expect playing.saved_journal(tab).best_expeditions.size == 0
  tab.click("Return next summer")
  end_shifts(tab, 6)
}

test "a group spans two summers, and its score is kept apart from the best week, even through damage" {
  set_time_limit(240s)
  tab = open_game(save: `{"patch":11,"moves":["end_shift"],"best_scores":[[11,900]]}`)
  expect tab.is_visible("Monday afternoon") and tab.is_visible("2 hours to photograph or lift")
  expect tab.count(css(".damage, .summer")) == 0
  for button in ["How to play", "Start an expedition", "Give it up"] { tab.click(button) }
  bring_down_both_sandals(tab)
  expect tab.texts(css(".tally")) == ["2 saved · 12 lost · 1 buried"]
  expect tab.texts(css(".group h2")) == ["The traveler, about AD 300"]
  expect tab.texts(css(".bonus")) == ["Proved to belong together: +40"]
  expect tab.texts(css(".group .caption"))
    == ["Left sandal · 97% · +49", "Right sandal · 52% · +26"]
  expect tab.texts(css(".lifted")) == ["Lifted in the first summer", "Lifted in the second summer"]
  expect tab.texts(css(".score")) == ["115"]
  expect tab.texts(css(".best")) == ["Your best expedition here: 115"]

  tab.click("Play a week here")
  end_shifts(tab, 14)
  expect tab.texts(css(".score")) == ["0"] and tab.texts(css(".best")) == ["Your best here: 900"]

  saved = tab.stored(:local, "journal") else panic("nothing was saved")
  tab.store(:local, "journal", saved.replace(`["end_shift"`, `["end_sh"`))
  tab.reload()
  expect tab.is_visible("Monday morning") and tab.is_visible("1. Left sandal")
  expect tab.texts(css(".damage"))
    == ["Your saved week couldn't be read, so this is a new one. Your best scores are kept."]
  tab.click("Photograph")
  log = playing.saved_journal(tab)
  expect log.kind == :week
    and log.best_scores.get(11) == 900
    and log.best_expeditions.get(11) == 115
}

test "an expedition's case, with its exhibits, needs no sideways scrolling on a phone" {
  set_time_limit(120s)
  tab = open_game(save: expedition_on(11, aimless_expedition(11)))
  tab.resize(each(320, 390), 800)
  expect tab.count(css(".lifted")) > 0 and not tab.overflows_horizontally(css("html"))
}
