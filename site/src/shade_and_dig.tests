// What the Shade and Dig buttons do on the page.
import test_tabs { css }
import ./playing {
  color, duty_of, end_shifts, open_game, saved_journal, saved_season, select, shade, week_on,
}
import ./rules/grid { Plot }
import ./rules/kit { Piece }
import ./rules/samples { idle_week }

with test_tabs

test "a blanket is drawn over the mitten to stop its decay, and a second stops its thaw" {
  tab = open_game()
  bare = color(tab, 255.0, 250.0)
  expect bare.r < bare.b
  tab.click(css(".name", text: "Red mitten"))
  tab.click("Shade")
  gold = color(tab, 255.0, 250.0)
  expect gold.r > gold.b
  expect tab.texts(css(".threat")) == ["Will lose 3%", "Will lose 2%"]
  tab.click("Shade")
  tab.click("Dig")
  expect tab.is_visible("Its frozen parts are under a blanket, or will be dug out in this shift.")
  end_shifts(tab, 1)
  expect tab.texts(css(".parts span")) == ["48 cm", "100%"]
}

test "a dark shape can't be photographed, and a find that's all shaded takes no third blanket" {
  set_time_limit(120s)
  tab = open_game()
  select(tab, 4)
  expect tab.is_visible("Still under the ice, not photographed.")
  tab.click("Photograph")
  expect tab.is_visible("There's nothing to photograph until part of it is out of the ice.")
  expect tab.is_visible("3 hours to photograph or lift")
  for _ in 0..3 { shade(tab, 2) }
  expect saved_journal(tab).moves == [
    :place(:blanket_a, Plot { column: 3, row: 2 }),
    :place(:blanket_b, Plot { column: 3, row: 0 }),
  ]
  expect tab.is_visible("All of it is shaded already.") and duty_of(tab, :blanket_c) == "in camp"
}

test "there are only two diggers to send" {
  tab = open_game()
  tab.click(css(".name", text: "Sled runner"))
  for _ in 0..3 { tab.click("Dig") }
  expect tab.is_visible("Every digger is busy. Drag over the one that you can spare.")
  end_shifts(tab, 1)
  expect tab.texts(css(".parts span")) == ["98%", "16 cm", "8 cm", "29 cm"]
}

test "a digger who can do nothing under a blanket is free to be sent" {
  tab = open_game()
  select(tab, 2)
  for button in ["Dig", "Dig", "Shade", "Shade"] { tab.click(button) }
  select(tab, 3)
  tab.click("Dig")
  expect duty_of(tab, :ingrid) == "on find 3" and duty_of(tab, :tomas) == "on no find"
}

test "Shade leaves the blanket that keeps the mitten out of the river" {
  set_time_limit(120s)
  tab = open_game(save: week_on(7, [:end_shift]))
  expect tab.texts(css(".threat"))[0] == "Will be swept away"
  for key in ["1", "up", "left", "left", "down", "down", "enter"] { tab.press(key) }
  expect saved_season(tab).kit.plots.get(:blanket_a) == Plot { column: 5, row: 7 }
  for number in [2, 3] { shade(tab, number) }
  placed = saved_season(tab).kit
  shade(tab, 4)
  expect tab.texts(css(".threat"))[0] == "Will lose 14%"
  expect saved_season(tab).kit == placed
  expect tab.is_visible("Every blanket is busy. Drag over the one that you can spare.")
  expect [Piece.blanket_a, :blanket_b, :blanket_c].map(blanket => duty_of(tab, blanket))
    == ["guards find 1", "on find 2", "on find 3"]
  end_shifts(tab, 1)
  select(tab, 1)
  expect tab.is_visible("Free to lift, not photographed.") and tab.is_visible("Wool · 81% sound")
}

test "a blanket that guards a find can still be moved by hand" {
  tab = open_game(save: week_on(7, [:end_shift, :place(:blanket_a, Plot { column: 5, row: 7 })]))
  expect duty_of(tab, :blanket_a) == "guards find 1"
  for button in ["Move Blanket A", "Back to camp"] { tab.click(button) }
  expect duty_of(tab, :blanket_a) == "in camp"
  expect tab.texts(css(".threat"))[0] == "Will be swept away"
}

test "Shade takes a blanket that does nothing, once camp is empty" {
  tab = open_game(save: week_on(11, [:place(:blanket_a, Plot { column: 0, row: 0 })]))
  for number in [1, 2] { shade(tab, number) }
  expect duty_of(tab, :blanket_a) == "on no find"
  shade(tab, 3)
  expect saved_season(tab).kit.plots.get(:blanket_a) == Plot { column: 9, row: 1 }
}

test "Shade keeps off a neighbor's digging when another plot does as well" {
  tab = open_game(save: week_on(118, []))
  tab.click("Dig")
  shade(tab, 2)
  expect saved_season(tab).kit.plots.get(:ingrid) == Plot { column: 1, row: 5 }
  expect saved_season(tab).kit.plots.get(:blanket_a) == Plot { column: 1, row: 7 }
  expect tab.count(css(".toast")) == 0 and duty_of(tab, :ingrid) == "on find 1"
  end_shifts(tab, 1)
  expect tab.is_visible("2. Walking staff") and tab.is_visible("Wood · 100% sound")
  select(tab, 1)
  expect tab.is_visible("Free to lift, not photographed.") and tab.is_visible("Hide · 97% sound")
}

test "a blanket that has to stop a neighbor's digging still goes, and the page says so" {
  tab = open_game(save: week_on(35, idle_week(9)))
  select(tab, 12)
  tab.click("Dig")
  shade(tab, 11)
  expect tab.is_visible("That stops digging on find 12.")
  expect duty_of(tab, :blanket_a) == "on find 11"
}
