import test_tabs { css }
import ../playing {
  color, end_shifts, expedition_on, is_red, is_stream, marked, open_game, select, week_on,
}
import ../rules/samples { idle_expedition, idle_week }

with test_tabs

test "the notebook lists what's in sight, and its forecast comes true" {
  tab = open_game()
  expect tab.texts(css(".find .name"))
    == ["Left sandal", "Red mitten", "Sled runner", "Dark shape", "Dark shape"]

  // Four degrees under cloud cost hide 3%, wool 4% and wood 2%.
  expect tab.texts(css(".threat")) == ["Will lose 3%", "Will lose 4%", "Will lose 2%"]
  tab.click(css(".name", text: "Red mitten"))
  expect tab.texts(css(".parts span")) == ["48 cm", "100%"]
  end_shifts(tab, 1)
  expect tab.texts(css(".parts span")) == ["44 cm", "96%"]
  expect tab.is_visible("Wool · 96% sound")
  end_shifts(tab, 1)
  expect tab.has_text(css(".news"), "The arrow appeared.")
}

test "the notebook guesses at a find's owner, but gives nothing away about a dark shape" {
  tab = open_game()
  expect tab.texts(css(".hunch")) == ["A traveler's?"]
  select(tab, 4)
  expect tab.count(css(".hunch")) == 0 and tab.count(css(".facts")) == 0
  expect tab.texts(css(".parts span")) == ["45 cm", "25 cm", "6 cm"]
}

test "a photograph takes an hour, and a second one isn't taken" {
  tab = open_game()
  expect tab.is_visible("1 of 2 parts free, not photographed.")
  tab.double_click("Photograph")
  expect tab.is_visible("1 of 2 parts free, photographed in place.")
  expect tab.is_visible("You already have its photograph.")
  expect tab.texts(css(".hours")) == ["2 hours to photograph or lift"]
  expect tab.count(css(".pips .spent")) == 1
}

test "a find that's half frozen in won't be lifted, and the page says why" {
  tab = open_game()
  tab.click("Lift")
  expect tab.is_visible("It can't be lifted until all of it is free of the ice.")
  expect tab.texts(css(".hours")) == ["3 hours to photograph or lift"]
}

test "the page says why a find that's free, gone or past the last hour can't be worked on" {
  set_time_limit(120s)
  tab = open_game()
  for button in ["Dig", "Photograph"] { tab.click(button) }
  end_shifts(tab, 1)
  tab.click("Dig")
  expect tab.is_visible("It's already free of the ice.")
  for button in ["Lift", "Shade"] { tab.click(button) }
  expect tab.is_visible("That's no longer on the slope.")
  for number in [2, 3] {
    select(tab, number)
    tab.click("Photograph")
  }

  expect tab.is_visible("You have no hours left in this shift.") and marked(tab) == ["2"]
}

test "lifting without a photograph asks first" {
  set_time_limit(120s)
  tab = open_game()
  end_shifts(tab, 3)
  tab.click("Lift")
  tab.click("Cancel")
  expect tab.texts(css(".tally")) == ["0 saved · 0 lost"]
  tab.click("Lift")
  tab.click("Lift it anyway")
  expect tab.texts(css(".tally")) == ["1 saved · 0 lost"]
  expect tab.is_visible("Saved, not photographed.")
  expect not tab.texts(css(".find .name")).has("Left sandal")
}

test "the game's keys do nothing while it's asking whether to lift" {
  tab = open_game(save: week_on(11, idle_week(3)))
  tab.click("Lift")
  for key in ["e", "p", "w", "n"] { tab.press(key) }
  tab.click("Lift it anyway")
  expect tab.is_visible("Tuesday afternoon") and tab.is_visible("Saved, not photographed.")
}

test "a find that has washed out of place is lifted with no question, and the notebook moves on" {
  tab = open_game(save: week_on(11, idle_week(8)))
  select(tab, 10)
  tab.click("Lift")
  expect tab.is_visible("10. Ladle") and tab.is_visible("Saved, washed out of place.")
  end_shifts(tab, 1)
  expect not tab.is_visible("10. Ladle") and tab.count(css(".page h3")) == 1
}

test "a find is dug out, photographed and lifted, and a second click lifts nothing else" {
  tab = open_game()
  tab.click("Dig")
  tab.click("Photograph")
  end_shifts(tab, 1)
  expect tab.has_text(css(".news"), "The left sandal came free.")
  tab.double_click("Lift")
  expect tab.is_visible("Saved, photographed in place.")
  expect tab.texts(css(".hours")) == ["1 hour to photograph or lift"]
}

test "the ladle is flagged before the stream takes it, and then leaves its place" {
  set_time_limit(120s)
  tab = open_game()
  end_shifts(tab, 7)

  // The sun alone has cost the unshaded mitten 90% by now, so this shift finishes it.
  expect tab.texts(css(".grave")) == ["Will rot away", "Will be swept away", "Will wash downhill"]
  expect is_red(color(tab, 545.0, 326.0))
  expect [529.0, 535.0].any(y => is_stream(color(tab, 655.0, y)))
  end_shifts(tab, 1)
  expect tab.has_text(css(".news"), "The walking staff was swept into the river.")
  expect tab.has_text(css(".news"), "The ladle washed downhill.")
  expect not is_red(color(tab, 545.0, 326.0))
  select(tab, 10)
  tab.click("Photograph")
  expect tab.is_visible("Free to lift, washed out of place.")
  expect tab.is_visible("It has washed out of place, so a photograph would prove nothing.")
  expect tab.texts(css(".tally")) == ["0 saved · 2 lost"]
}

test "the flags and the advice warn of Wednesday's storm, and then of late summer's" {
  set_time_limit(120s)
  tab = open_game(save: expedition_on(11, idle_expedition(5)))
  expect tab.is_visible("Wednesday afternoon")
    and tab.has_text(css(".advice"), "A storm comes tonight.")
  expect tab.has_text(css(".find", showing: "Left sandal"), "Will blow away")
  end_shifts(tab, 1)
  expect tab.has_text(css(".news"), "The left sandal was left loose in the storm.")
  expect tab.is_visible("Late summer")
    and tab.has_text(css(".advice"), "A storm will take whatever thaws loose")
  expect tab.has_text(css(".find", showing: "Red mitten"), "Will blow away")
}
