import test_tabs { css, wait }
import ./playing { end_shifts, open_game }
import ./rules/patch
import ./rules/samples { idle_expedition }

test "the advice doesn't ask for a find to be dug into the river" {
  season = patch.lay_out(7)
  var dug = copy season
  dug.play(dispatch.send(season, :digger, season.finds[0]) else panic("no digger will go"))
  expect outlook.forecast(dug).finds[0].fate == :lost(:swept_away)
  expect tip(season).starts_with("Photograph a find")
}

fn tip(season: Season) -> Text {
  for_now(season) else panic("the first morning has no advice")
}

fn dig_if_advised(edit season: Season) {
  if not tip(season).contains("press Dig") { return }
  promises_to_free = tip(season).contains("press Dig to free")
  expect promises_to_free == (season.schedule == :week)
  season.play(dispatch.send(season, :digger, season.finds[0]) else panic("no digger will go"))
  later = outlook.forecast(season)
  expect later.finds[0].fate is none and not later.finds[0].has_moved()
  if promises_to_free { expect later.lift_refusal(0) is none }
}

// The player may pick either of the other two finds that show, to shade.
fn follow_advice(start: Season, shaded: Int) {
  var season = start
  dig_if_advised(edit season)
  expect tip(season).starts_with("Photograph a find")
  season.play(:photograph(0))
  expect tip(season).contains("press Shade")
  season.play(
    dispatch.send(season, :blanket, season.finds[shaded]) else panic("no blanket will go")
  )

  // The blanket may have made it safe to dig.
  dig_if_advised(edit season)
  last_word = tip(season)
  season.play(:end_shift)
  if season.finds.first_where(found => found.has_moved() or found.fate is not none) is some(found) {
    expect last_word.starts_with("A stream will take the {found.kind.label.lower_ascii()}.")
  } else {
    expect last_word.contains("End the shift")
  }
}

test "on every patch, the first morning's advice costs no find without saying so" {
  set_time_limit(120s)
  block = each(0..9)
  for i in 1..=1111 {
    start = patch.lay_out(block * 1111 + i)
    for shaded in [1, 2] { follow_advice(start, shaded) }
  }
}

test "an expedition's first advice costs no find without saying so, in each sort of summer" {
  set_time_limit(120s)
  for number in 1..=900 {
    start = patch.lay_out(number, :expedition)
    for shaded in [1, 2] { follow_advice(start, shaded) }
  }
}

test "the advice warns of each of an expedition's five storms, and of no other" {
  var season = patch.lay_out(each(1, 2, 3), :expedition), warned = List<Int>()
  for move in idle_expedition(20) {
    if for_now(season) is some(advice) and advice.contains("storm") { warned.push(season.shift) }
    season.play(move)
  }

  expect warned == [5, 6, 12, 13, 19]
}

test "following the advice, by the keys alone, saves the first find" with test_tabs {
  set_time_limit(120s)
  tab = open_game()
  steps = [
    ("press Dig", "d"),
    ("Photograph a find", "p"),
    ("Select another find", "n"),
    ("press Shade", "s"),
    ("End the shift", "e"),
  ]
  for (tip, key) in steps {
    expect tab.has_text(css(".advice"), tip)
    tab.press(key)
  }

  wait(2s)
  expect tab.has_text(css(".advice"), "Select the left sandal and lift it")

  // The crossbar now shows as a sixth find, so it's five steps from the second round to the first.
  expect tab.count(css(".find")) == 6
  for key in ["n", "n", "n", "n", "n", "l"] { tab.press(key) }
  expect tab.is_visible("1. Left sandal") and tab.is_visible("Saved, photographed in place.")
}

test "the advice turns to pedestals once a find is saved, and then falls silent" with test_tabs {
  set_time_limit(120s)
  tab = open_game()
  end_shifts(tab, 3)
  expect tab.texts(css(".advice"))
    == ["Select the left sandal and lift it, before the sun or a stream takes it."]
  for button in ["Photograph", "Lift"] { tab.click(button) }
  expect tab.texts(css(".advice")) == [
    "Ice under a blanket stands up and turns the streams aside. Drag one about, and watch where the water goes.",
  ]
  end_shifts(tab, 1)
  expect tab.count(css(".advice")) == 0
}
