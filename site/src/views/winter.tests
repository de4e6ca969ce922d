import test_tabs { BrowserTab, css }
import ../playing {
  color, duties, duty_of, end_shifts, expedition_on, open_game, saved_season, select, shade,
}
import ../rules/catalog { Kind }
import ../rules/grid { Plot }
import ../rules/samples { idle_expedition }
import ../rules/season { Move }

with test_tabs

fn expect_the_idle_first_winter(tab: BrowserTab) {
  expect tab.is_visible("First winter") and tab.texts(css(".score")) == ["0"]
  expect tab.texts(css(".tally")) == ["0 saved · 4 lost · 11 still in the ice"]
  expect tab.texts(css("[aria-label='Lost so far'] li")) == [
    "The left sandal was left loose in the storm.",
    "The red mitten was left loose in the storm.",
    "The arrow was left loose in the storm.",
    "The walking staff was left loose in the storm.",
  ]
  named = Kind.all.filter(kind => tab.screen().lower_ascii().contains(kind.label.lower_ascii()))
  expect named == [:left_sandal, :staff, :red_mitten, :arrow]
  expect tab.is_visible("Second summer") and tab.is_visible("Bright · 2 of 3")
  expect tab.texts(css(".shift")).join(" ") == "3° 6° 4° 7° 4° 6° 22°"
  expect tab.count(css(".now, .today, .past")) == 0
}

test "the winter page gives the story so far, and outlasts a reload and every key" {
  set_time_limit(120s)
  tab = open_game(save: expedition_on(11, idle_expedition(6)))
  end_shifts(tab, 1)
  expect_the_idle_first_winter(tab)
  saved = tab.stored(:local, "journal")
  tab.reload()
  for key in ["e", "u", "s", "d", "p", "l", "w", "1", "up", "enter"] { tab.press(key) }
  expect_the_idle_first_winter(tab)
  expect tab.stored(:local, "journal") == saved and tab.count(css(".toast")) == 0
}

test "a mitten that's shaded through late summer is there next Monday, as it was left" {
  set_time_limit(120s)
  tab = open_game(save: expedition_on(11, [Move.photograph(1)] + idle_expedition(6)))
  shade(tab, 2)
  expect saved_season(tab).kit.plots.get(:blanket_a) == Plot { column: 3, row: 1 }
  end_shifts(tab, 1)
  expect tab.texts(css(".tally")) == ["0 saved · 3 lost · 12 still in the ice"]
  tab.click("Return next summer")
  expect tab.is_visible("Second summer") and tab.is_visible("Monday morning")
  expect tab.is_visible("2 hours to photograph or lift") and tab.is_disabled("Undo")
  expect duties(tab).all(duty => duty == "in camp")
  expect tab.texts(css(".news")).join("") == ""
  tab.press("u")
  select(tab, 2)
  expect tab.is_visible("2. Red mitten") and tab.is_visible("Wool · 78% sound")
  expect tab.is_visible("1 of 2 parts free, photographed in place.")
  expect tab.texts(css(".parts span")) == ["22 cm", "78%"]
  select(tab, 3)
  expect tab.is_visible("3. Sled runner") and tab.is_visible("Wood · 71% sound")
}

test "a blanket guards the toy horse from late summer's storm" {
  set_time_limit(120s)
  tab = open_game(save: expedition_on(4, idle_expedition(6)))
  expect tab.has_text(css(".find", showing: "Toy horse"), "Will blow away")
  playing.carry(tab, :blanket_a, Plot { column: 5, row: 6 })
  expect duty_of(tab, :blanket_a) == "guards find 3"
  end_shifts(tab, 1)
  tab.click("Return next summer")
  select(tab, 3)
  expect tab.is_visible("3. Toy horse") and tab.is_visible("Wood · 66% sound")
  expect tab.is_visible("1 of 2 parts free, not photographed.")
  expect tab.texts(css(".parts .frozen")) == ["1 cm"]
}

test "nothing can be done as winter closes in, and nothing that's held lasts until summer" {
  set_time_limit(120s)
  tab = open_game(save: expedition_on(11, idle_expedition(13)))
  tab.press("e")
  saved = tab.stored(:local, "journal")
  expect tab.is_visible("Late summer") and tab.is_visible("Second summer")
  for button in ["End the shift", "Shade"] { tab.click(button) }
  expect tab.is_visible("Nothing can be done until next summer.")
  expect tab.stored(:local, "journal") == saved
  tab.click("Move Blanket A")
  expect tab.is_visible("Second winter") and tab.texts(css(".shift")).size == 6
  tab.click("Return next summer")
  expect tab.attribute("Move Blanket A", "aria-pressed") == "false"
  tab.press("e")
  expect tab.is_visible("Third summer") and tab.is_visible("Monday afternoon")
}

test "two tabs share a winter, and the crew returns only once" {
  set_time_limit(120s)
  (first, second) = (open_game(save: expedition_on(11, idle_expedition(6))), open_game())
  end_shifts(first, 1)
  expect second.is_visible("First winter")
  winter = second.stored(:local, "journal")
  second.click("Return next summer")
  expect first.is_visible("Second summer") and first.is_visible("Monday morning")

  // This time the tab sleeps through the other's return, and its next shift.
  end_shifts(second, 1)
  second.close()
  newer = first.stored(:local, "journal")
  first.store(:local, "journal", winter)
  first.store(:local, "journal", newer, is_heard: false)
  first.click("Return next summer")
  expect first.stored(:local, "journal") == newer and first.is_visible("Monday afternoon")
}

test "an expedition can be given up in winter, and sets no best score" {
  set_time_limit(120s)
  tab = open_game(save: expedition_on(11, idle_expedition(7)))
  for button in ["How to play", "Start an expedition", "Give it up"] { tab.click(button) }
  expect tab.is_visible("First summer") and tab.count(css("dialog")) == 0
  expect playing.saved_journal(tab).best_expeditions.size == 0
}

test "in winter the sky is dark, and snow lies where the ground was bare" {
  set_time_limit(120s)
  tab = open_game(save: expedition_on(11, idle_expedition(6)))
  expect color(tab, 20.0, 8.0).b > 200 and color(tab, 30.0, 640.0).b < 130
  end_shifts(tab, 1)
  expect color(tab, 20.0, 8.0, canvas: "#winter-slope").b < 130
  expect color(tab, 30.0, 640.0, canvas: "#winter-slope").b > 200
}
