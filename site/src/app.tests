import test_tabs { css, wait }
import ./playing {
  color, duty_of, end_shifts, expedition_on, is_red, is_stream, open_game, week_on,
}
import ./rules/samples { idle_expedition, idle_week }

with test_tabs

test "the ice shrinks back from the slope as the shifts go by" {
  set_time_limit(120s)
  tab = open_game()
  expect color(tab, 250.0, 590.0).r > 150
  end_shifts(tab, 12)
  expect tab.is_visible("Sunday morning")
  expect color(tab, 250.0, 590.0).r < 150
}

test "a double click ends only one shift" {
  tab = open_game()
  tab.double_click("End the shift")
  expect tab.is_visible("Monday afternoon")
}

test "the mitten's exposed end is drawn red, and its frozen end as a shadow" {
  tab = open_game()
  expect is_red(color(tab, 320.0, 216.0))
  frozen = color(tab, 322.0, 182.0)
  expect frozen.r < frozen.b < 235
}

test "the notebook lists what's in sight, and its forecast comes true" {
  tab = open_game()
  expect tab.texts(css(".find .name"))
    == ["Left sandal", "Red mitten", "Sled runner", "Dark shape", "Dark shape"]

  // Four degrees under cloud cost hide 3%, wool 4% and wood 2%.
  expect tab.texts(css(".threat")) == ["Will lose 3%", "Will lose 4%", "Will lose 2%"]
  tab.click(css(".name", text: "Red mitten"))
  expect tab.texts(css(".parts span")) == ["48 cm", "100%"]
  end_shifts(tab, 1)
  expect tab.texts(css(".parts span")) == ["44 cm", "96%"]
  expect tab.is_visible("Wool · 96% sound")
  end_shifts(tab, 1)
  expect tab.has_text(css(".news"), "The arrow appeared.")
}

test "a photograph takes an hour, and a second one isn't taken" {
  tab = open_game()
  expect tab.is_visible("1 of 2 parts free, not photographed.")
  tab.double_click("Photograph")
  expect tab.is_visible("1 of 2 parts free, photographed in place.")
  expect tab.is_visible("You already have its photograph.")
  expect tab.texts(css(".hours")) == ["2 hours to photograph or lift"]
  expect tab.count(css(".pips .spent")) == 1
}

test "a find that's half frozen in won't be lifted, and the page says why" {
  tab = open_game()
  tab.click("Lift")
  expect tab.is_visible("It can't be lifted until all of it is free of the ice.")
  expect tab.texts(css(".hours")) == ["3 hours to photograph or lift"]
}

test "lifting without a photograph asks first" {
  set_time_limit(120s)
  tab = open_game()
  end_shifts(tab, 3)
  tab.click("Lift")
  tab.click("Cancel")
  expect tab.texts(css(".tally")) == ["0 saved · 0 lost"]
  tab.click("Lift")
  tab.click("Lift it anyway")
  expect tab.texts(css(".tally")) == ["1 saved · 0 lost"]
  expect tab.is_visible("Saved, not photographed.")
  expect not tab.texts(css(".find .name")).has("Left sandal")
}

test "the game's keys do nothing while it's asking whether to lift" {
  tab = open_game(save: week_on(11, idle_week(3)))
  tab.click("Lift")
  for key in ["e", "p", "w", "n"] { tab.press(key) }
  tab.click("Lift it anyway")
  expect tab.is_visible("Tuesday afternoon") and tab.is_visible("Saved, not photographed.")
}

test "a find that has washed out of place is lifted with no question, and the notebook moves on" {
  tab = open_game(save: week_on(11, idle_week(8)))
  playing.select(tab, 10)
  tab.click("Lift")
  expect tab.is_visible("10. Ladle") and tab.is_visible("Saved, washed out of place.")
  end_shifts(tab, 1)
  expect not tab.is_visible("10. Ladle") and tab.count(css(".page h3")) == 1
}

test "a find is dug out, photographed and lifted, and a second click lifts nothing else" {
  tab = open_game()
  tab.click("Dig")
  tab.click("Photograph")
  end_shifts(tab, 1)
  expect tab.has_text(css(".news"), "The left sandal came free.")
  tab.double_click("Lift")
  expect tab.is_visible("Saved, photographed in place.")
  expect tab.texts(css(".hours")) == ["1 hour to photograph or lift"]
}

test "a blanket is drawn over the mitten to stop its decay, and a second stops its thaw" {
  tab = open_game()
  bare = color(tab, 255.0, 250.0)
  expect bare.r < bare.b
  tab.click(css(".name", text: "Red mitten"))
  tab.click("Shade")
  gold = color(tab, 255.0, 250.0)
  expect gold.r > gold.b
  expect tab.texts(css(".threat")) == ["Will lose 3%", "Will lose 2%"]
  tab.click("Shade")
  tab.click("Dig")
  expect tab.is_visible("Its frozen parts are under a blanket, or will be dug out in this shift.")
  end_shifts(tab, 1)
  expect tab.texts(css(".parts span")) == ["48 cm", "100%"]
}

test "there are only two diggers to send" {
  tab = open_game()
  tab.click(css(".name", text: "Sled runner"))
  for _ in 0..3 { tab.click("Dig") }
  expect tab.is_visible("Every digger is busy. Drag over the one that you can spare.")
  end_shifts(tab, 1)
  expect tab.texts(css(".parts span")) == ["98%", "16 cm", "8 cm", "29 cm"]
}

test "a digger who can do nothing under a blanket is free to be sent" {
  tab = open_game()
  playing.select(tab, 2)
  for button in ["Dig", "Dig", "Shade", "Shade"] { tab.click(button) }
  playing.select(tab, 3)
  tab.click("Dig")
  expect duty_of(tab, :ingrid) == "on find 3" and duty_of(tab, :tomas) == "on no find"
}

test "the notebook guesses at a find's owner, but gives nothing away about a dark shape" {
  tab = open_game()
  expect tab.texts(css(".hunch")) == ["A traveler's?"]
  playing.select(tab, 4)
  expect tab.count(css(".hunch")) == 0 and tab.count(css(".facts")) == 0
  expect tab.texts(css(".parts span")) == ["45 cm", "25 cm", "6 cm"]
}

test "the ladle is flagged before the stream takes it, and then leaves its place" {
  set_time_limit(120s)
  tab = open_game()
  end_shifts(tab, 7)

  // The sun alone has cost the unshaded mitten 90% by now, so this shift finishes it.
  expect tab.texts(css(".grave")) == ["Will rot away", "Will be swept away", "Will wash downhill"]
  expect is_red(color(tab, 545.0, 326.0))
  expect [529.0, 535.0].any(y => is_stream(color(tab, 655.0, y)))
  end_shifts(tab, 1)
  expect tab.has_text(css(".news"), "The walking staff was swept into the river.")
  expect tab.has_text(css(".news"), "The ladle washed downhill.")
  expect not is_red(color(tab, 545.0, 326.0))
  playing.select(tab, 10)
  tab.click("Photograph")
  expect tab.is_visible("Free to lift, washed out of place.")
  expect tab.is_visible("It has washed out of place, so a photograph would prove nothing.")
  expect tab.texts(css(".tally")) == ["0 saved · 2 lost"]
}

test "the ladle is drawn clear of the ice as the stream takes it" {
  tab = open_game(save: week_on(11, idle_week(7)))
  tab.set_frame_rate(10)
  wait(1s)
  tab.press("e")
  handle = color(tab, 561.0, 395.0, after: 900ms)
  expect is_red(handle)
}

test "the calendar marks the shift, and gives its weather" {
  tab = open_game()
  end_shifts(tab, 1)
  expect tab.texts(css(".shift")).join(" ") == "4° 7° 5° 9° 6° 11° 8° 14° 7° 9° 9° 15° 7° 3°"
  expect tab.attribute(css(".shift.now"), "aria-label") == "Monday afternoon: Sun, 7 degrees"
}

test "an expedition's calendar has just this summer, and the third has no late summer" {
  set_time_limit(120s)
  (shifts, name, sort, degrees, now) = each(
    (6, "First summer", "Wet · 1 of 3", "3° 5° 4° 6° 3° 5° 22°", "Late summer: Sun, 22 degrees"),
    (
      8,
      "Second summer",
      "Bright · 2 of 3",
      "3° 6° 4° 7° 4° 6° 22°",
      "Monday afternoon: Sun, 6 degrees",
    ),
    (
      18,
      "Third summer",
      "Gray · 3 of 3",
      "2° 4° 3° 5° 2° 4°",
      "Wednesday morning: Cloud, 2 degrees",
    ),
  )
  tab = open_game(save: expedition_on(11, idle_expedition(shifts)))
  expect tab.is_visible(name) and tab.is_visible(sort)
  expect tab.texts(css(".shift")).join(" ") == degrees
  expect tab.attribute(css(".shift.now"), "aria-label") == now
}

test "the page fits a phone" {
  tab = open_game()
  tab.resize(360, 740)
  expect not tab.overflows_horizontally(css("html"))
}

test "random clicks and keys don't break the page" {
  set_time_limit(120s)
  open_game().run_random_steps(60)
}

test "random clicks and keys don't break an expedition, on either side of a winter" {
  set_time_limit(120s)
  open_game(save: expedition_on(11, idle_expedition(each(5, 7)))).run_random_steps(40)
}
