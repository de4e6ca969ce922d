import test_tabs { css }
import ../playing { end_shifts, finish_week, open_game, rescue }

with test_tabs

test "a week with nothing lifted ends in an empty case, and the next patch starts afresh" {
  set_time_limit(120s)
  tab = open_game()
  end_shifts(tab, 14)
  expect tab.is_visible("An empty case") and tab.is_visible("Nothing was lifted")
  expect tab.count(css(".absent li")) == 15
  tab.click("Go to a new patch")
  expect tab.is_visible("Monday morning") and tab.is_visible("1. Sled crossbar")
}

test "the case groups what was photographed together, and adds up the points" {
  set_time_limit(120s)
  tab = open_game()
  for number in [1, 2, 3, 4] { rescue(tab, number) }
  rescue(tab, 6, photographs: false)
  for number in [7, 8] { rescue(tab, number) }
  finish_week(tab)

  // A mitten is worth 60, an arrow or a crossbar 40, and the others here 50.
  expect tab.texts(css(".group h2")) == ["The traveler, about AD 300", "The child, about AD 850"]
  expect tab.texts(css(".group .caption")) == [
    "Left sandal · 97% · +49",
    "Right sandal · 48% · +24",
    "Red mitten · 71% · +43",
    "Toy horse · 54% · +27",
  ]
  expect tab.texts(css(".strays .caption"))
    == ["Sled runner · 74% · +37", "Arrow · 65% · +26", "Sled crossbar · 69% · +28"]
  expect tab.texts(css(".strays small"))
    == ["photographed, but alone", "photographed, but alone", "not photographed"]
  expect tab.texts(css(".bonus"))
    == ["Proved to belong together: +40", "Proved to belong together: +40"]
  expect tab.texts(css(".score")) == ["{49 + 24 + 43 + 27 + 37 + 26 + 28 + 2 * 40}"]
  expect tab.texts(css(".tally")) == ["7 saved · 7 lost · 1 buried"]
  expect tab.has_text(css("[aria-label=Lost]"), "The tow rope rotted away.")
  expect tab.is_visible("The knife waits for another summer.")
  tab.reload()
  expect tab.texts(css(".best")) == ["Your best here: 314"]
  tab.click("Try this patch again")
  expect tab.is_visible("Monday morning") and tab.is_visible("1. Left sandal")
  expect (tab.stored(:local, "journal") else "").contains("[[11,314]]")
}
