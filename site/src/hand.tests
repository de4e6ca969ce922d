import random
import test_tabs { css, wait }
import ./playing {
  carry, click_slope, duties, duty_of, end_shifts, expedition_on, is_holding, marked, open_game,
  outcomes, over_mitten, point, saved_journal, tap_slope, week_on,
}
import ./rules/patch
import ./rules/samples { idle_expedition, idle_week }
import ./rules/season { Move }
import ./scene/camera { Point }

with test_tabs

test "a held blanket shows what it would do, but does nothing until it's put down" {
  tab = open_game()
  tab.click("Move Blanket A")
  point(tab, 300.0, 200.0)
  expect tab.texts(css(".threat")) == ["Will lose 3%", "Will lose 2%"]
  end_shifts(tab, 1)
  expect duty_of(tab, :blanket_a) == "in camp"
  click_slope(tab, 320.0, 216.0)
  expect tab.is_visible("2. Red mitten") and tab.is_visible("Wool · 96% sound")
}

test "a finger places a digger, and a button calls her back" {
  tab = open_game()
  tab.tap("Move Ingrid")
  tap_slope(tab, 300.0, 200.0)
  expect duty_of(tab, :ingrid) == "on find 2"
  tab.tap("Move Ingrid")
  tab.tap("Back to camp")
  expect duty_of(tab, :ingrid) == "in camp"
}

test "the keys carry a blanket from the middle of the slope to the mitten" {
  tab = open_game()
  tab.click("Move Blanket A")
  for key in ["up", "up", "up", "up", "left", "left", "left", "enter"] { tab.press(key) }
  expect duty_of(tab, :blanket_a) == "on find 2"
  expect tab.attribute("Move Blanket A", "aria-pressed") == "false"
  for key in ["1", "backspace"] { tab.press(key) }
  expect duty_of(tab, :blanket_a) == "in camp"
}

// The middle of a plot in the picture, on the first morning.
fn center_of(plot: Plot) -> Point { camera.plot_center(plot, patch.lay_out(11).ice) }

test "a click on a blanket picks it up, and the next puts it down in one move" {
  set_time_limit(120s)
  (tab, corner) = (open_game(), Plot { column: 0, row: 9 })
  carry(tab, :blanket_a, corner)
  click_slope(tab, center_of(corner).x, center_of(corner).y)
  expect is_holding(tab)
  expect tab.is_visible(
    "Choose a place for Blanket A. The streams and flags show what will happen."
  )
  click_slope(tab, center_of(over_mitten).x, center_of(over_mitten).y)
  expect duty_of(tab, :blanket_a) == "on find 2" and not is_holding(tab)
  expect saved_journal(tab).moves == [:place(:blanket_a, corner), :place(:blanket_a, over_mitten)]
}

test "a second click on its button, or a right click on the slope, leaves a blanket where it was" {
  set_time_limit(120s)
  tab = open_game()
  carry(tab, :blanket_a, over_mitten)
  tab.click("Move Blanket A")
  point(tab, 650.0, 200.0)
  expect duty_of(tab, :blanket_a) == "on find 3"
  if each(true, false) { tab.click("Move Blanket A") } else { tab.right_click(css("#slope")) }
  expect duty_of(tab, :blanket_a) == "on find 2" and not is_holding(tab)
  expect saved_journal(tab).moves == [:place(:blanket_a, over_mitten)]
}

test "Photograph and Shade don't put down a blanket that's only being tried out" {
  set_time_limit(120s)
  (key, move, duty, photographed) = each(
    ("p", Move.photograph(0), "in camp", "1"),
    ("s", Move.place(:blanket_a, Plot { column: 13, row: 5 }), "on find 1", ""),
  )
  tab = open_game()
  tab.press("1")
  point(tab, center_of(over_mitten).x, center_of(over_mitten).y)
  expect duty_of(tab, :blanket_a) == "on find 2"
  tab.press(key)
  expect saved_journal(tab).moves == [move] and marked(tab).join(" ") == photographed
  expect duty_of(tab, :blanket_a) == duty and not is_holding(tab)
}

test "a mitten that's shown safe under a held blanket survives the shift" {
  tab = open_game(save: week_on(11, idle_week(7)))
  expect tab.is_visible("Will rot away")
  for key in ["1", "up", "up", "up", "up", "left", "left", "left"] { tab.press(key) }
  expect not tab.is_visible("Will rot away")
  tab.press("e")
  expect tab.is_visible("Friday morning") and tab.texts(css(".find .name")).has("Red mitten")
}

test "a shift does what its warnings said, whatever the player was in the middle of" {
  set_time_limit(120s)
  var rng = random.new(each(1..=3))
  keys = ["up", "down", "left", "right", "enter", "escape", "backspace", "n", "s", "d", "u"]
  tab = open_game()
  for _ in 0..14 {
    tab.press("{1 + rng.below(5)}")
    if rng.chance(0.7) {
      point(tab, 200.0 + rng.float() * 600.0, 150.0 + rng.float() * 400.0)
    }

    for _ in 0..rng.below(3) { tab.press(keys[rng.below(keys.size)]) }
    warnings = tab.texts(css(".threat"))
    tab.press("e")
    expect outcomes(tab) == warnings
    wait(1500ms)
  }
}

test "a piece that was picked up by a click or a key is shown in its place, off the picture" {
  tab = open_game(save: week_on(11, idle_week(7)))
  playing.shade(tab, 2)
  if each(true, false) { tab.click("Move Blanket A") } else { tab.press("1") }
  point(tab, 650.0, 200.0)
  tab.hover(css("h1"))
  expect duty_of(tab, :blanket_a) == "on find 2" and tab.texts(css(".threat"))[1] == "Will lose 2%"
  tab.press("e")
  expect duty_of(tab, :blanket_a) == "on find 2" and tab.is_visible("Friday morning")
}

type Restart = from_museum | from_guide | in_other_tab

test "a new week starts with empty hands, however it's begun" {
  set_time_limit(120s)
  (restart, is_pressing) = (Restart.all[each(0..Restart.all.size)], each(false, true))
  tab = open_game(save: week_on(11, idle_week(13)))
  if restart == :from_museum { tab.press("e") }
  if is_pressing { tab.finger_down(css("#slope"), 100.0, 100.0) } else { tab.click("Move Ingrid") }
  wait(2s)
  match restart {
    :from_museum => tab.click("Try this patch again")
    :from_guide => for button in ["How to play", "Start a new week", "Give it up"] {
      tab.click(button)
    }
    :in_other_tab => tab.store(:local, "journal", week_on(11, []))
  }

  click_slope(tab, 320.0, 216.0)
  expect duties(tab).all(duty => duty == "in camp") and tab.is_visible("2. Red mitten")
}

type Summons = dig | click | drag | key | enter

test "in late summer no digger can be placed by any means, and the page says why" {
  set_time_limit(120s)
  corner = Plot { column: 0, row: 0 }
  tab = open_game(save: expedition_on(11, idle_expedition(5) + [:place(:ingrid, corner)]))
  expect duty_of(tab, :ingrid) == "on no find"
  end_shifts(tab, 1)
  saved = tab.stored(:local, "journal")
  playing.select(tab, 2)
  match Summons.all[each(0..Summons.all.size)] {
    :dig => tab.click("Dig")
    :click => tab.click("Move Tomas")
    :drag => tab.drag("Move Tomas", css("#slope"))
    :key => for key in ["5", "up"] { tab.press(key) }
    :enter => tab.press_in("Move Tomas", "enter")
  }

  expect tab.count(css(".toast")) == 1 and tab.is_visible("The diggers have gone home.")
  click_slope(tab, 500.0, 500.0)
  expect duties(tab).all(duty => duty == "in camp")
  expect tab.stored(:local, "journal") == saved
}
