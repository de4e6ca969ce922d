import test_tabs { css, wait }
import ./playing { duty_of, open_game }

with test_tabs

test "a double click ends only one shift" {
  tab = open_game()
  tab.double_click("End the shift")
  expect tab.is_visible("Monday afternoon")
}

test "holding E down ends only one shift" {
  tab = open_game()
  tab.key_down("e")
  wait(1500ms)
  tab.key_repeat("e")
  expect tab.is_visible("Monday afternoon")
}

test "a key that's held down gives its order once" {
  set_time_limit(120s)
  tab = open_game()

  // The sled runner is long enough to take a second blanket or digger.
  playing.select(tab, 3)
  for command in anytime.filter(command => command.id != :next_find) {
    tab.key_down(command.keys)
    wait(1500ms)
    once = (tab.stored(:local, "journal"), tab.texts(css(".notice")))
    tab.key_repeat(command.keys)
    expect (tab.stored(:local, "journal"), tab.texts(css(".notice"))) == once
    tab.key_up(command.keys)
  }
}

test "an arrow or N that's held down keeps going" {
  tab = open_game()
  tab.press("1")
  for (key, repeats) in [("up", 3), ("left", 2), ("enter", 0), ("n", 1)] {
    tab.key_down(key)
    for _ in 0..repeats { tab.key_repeat(key) }
    tab.key_up(key)
  }

  expect duty_of(tab, :blanket_a) == "on find 2" and tab.is_visible("3. Sled runner")
}

test "Enter on Back to camp sends the piece to camp, as a click does" {
  tab = open_game()
  for key in ["s", "1"] { tab.press(key) }
  expect duty_of(tab, :blanket_a) == "on find 1"
  tab.press_in("Back to camp", "enter")
  expect duty_of(tab, :blanket_a) == "in camp"
}
