import test_tabs { css }
import ../playing { end_shifts, marked, open_game, week_on }
import ../rules/samples { idle_week }

with test_tabs

test "another patch needs a valid number, and asks before it ends the week" {
  tab = open_game()
  tab.click("Dig")
  tab.click("How to play")
  for wrong in ["", "0", "10000"] {
    tab.type(css("input"), wrong)
    expect tab.is_disabled("Start a new week")
  }

  tab.type(css("input"), "4")
  tab.click("Start a new week")
  tab.click("Cancel")
  expect tab.texts(css(".page h3")) == ["1. Left sandal"]
  tab.click("Start a new week")
  tab.click("Give it up")
  expect tab.texts(css(".page h3")) == ["1. Red mitten"] and tab.count(css("dialog")) == 0
}

test "the guide explains the wide shot, and gives its key" {
  tab = open_game()
  tab.click("How to play")
  expect tab.has_text(css(".rules"), "A wide shot takes 2 hours, and photographs every find")
  expect tab.has_text(css(".keys"), "Take a wide shot")
}

test "the guide says how to move a piece and send it to camp, on a phone too" {
  tab = open_game(width: 390, has_touch_screen: true)
  tab.tap("How to play")
  expect tab.has_text(css(".rules"), "To move a piece, drag it onto the slope from its button")
  expect tab.has_text(css(".rules"), "To send it to camp, drag it from the slope to outside")
}

test "on a laptop the guide's buttons are in view without scrolling" {
  tab = open_game()
  tab.click("How to play")
  (button, guide) = (tab.bounding_box("Start a new week"), tab.bounding_box(css(".guide")))
  expect button.y + button.height <= guide.y + guide.height
}

test "the game's keys do nothing while the guide is open" {
  tab = open_game()
  tab.click("How to play")
  tab.press("e")
  tab.press("escape")
  expect tab.is_visible("Monday morning")
}

test "an expedition starts on the chosen patch, and either kind of game asks before it's given up" {
  set_time_limit(120s)
  tab = open_game()
  for button in ["Dig", "How to play"] { tab.click(button) }
  expect tab.has_text(css(".rules"), "An expedition is three summers on one patch")
  tab.type(css("input"), "0")
  expect tab.is_disabled("Start an expedition")
  tab.type(css("input"), "4")
  tab.click("Start an expedition")
  expect tab.is_visible("Give up this week?")
  tab.click("Cancel")
  expect tab.count(css(".summer")) == 0
  for button in ["Start an expedition", "Give it up"] { tab.click(button) }
  expect tab.is_visible("First summer") and tab.is_visible("Gray · 1 of 3")
  expect tab.is_visible("1. Red mitten") and tab.is_visible("2 hours to photograph or lift")
  for button in ["Photograph", "How to play", "Start a new week"] { tab.click(button) }
  expect tab.is_visible("Give up this expedition?")
  tab.click("Give it up")
  expect tab.count(css(".summer")) == 0 and tab.is_visible("3 hours to photograph or lift")
}

test "the question about a week closes when another tab starts an expedition" {
  set_time_limit(120s)
  (first, second) = (open_game(save: week_on(11, idle_week(2))), open_game())
  for button in ["How to play", "Start a new week"] { first.click(button) }
  expect first.is_visible("Give up this week?")
  for button in ["How to play", "Start an expedition", "Give it up", "Wide shot"] {
    second.click(button)
  }

  end_shifts(second, 1)
  expect not first.is_visible("Give up this week?") and not first.is_visible("Give it up")
  for tab in [first, second] {
    tab.reload()
    expect tab.is_visible("First summer") and tab.is_visible("Monday afternoon")
    expect marked(tab) == ["1", "2", "3"]
  }
}

test "a tab that slept through the start of an expedition drops its answer, and can ask again" {
  set_time_limit(120s)
  expedition = `{"patch":11,"kind":"expedition","moves":["wide_shot","end_shift"]}`
  tab = open_game(save: week_on(11, idle_week(2)))
  for button in ["How to play", "Start a new week"] { tab.click(button) }
  tab.store(:local, "journal", expedition, is_heard: false)
  tab.click("Give it up")
  expect tab.is_visible("The game has moved on in another tab. This is where it stands now.")
  expect tab.stored(:local, "journal") == expedition
  tab.click("Start a new week")
  expect tab.is_visible("Give up this expedition?")
  tab.click("Give it up")
  expect tab.count(css(".summer")) == 0 and tab.count(css("dialog")) == 0
  expect tab.is_visible("Monday morning") and playing.saved_journal(tab).kind == :week
}
