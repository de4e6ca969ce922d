import test_tabs { wait }
import ./playing { open_game }

with test_tabs

test "holding E down ends only one shift" {
  tab = open_game()
  tab.key_down("e")
  wait(1500ms)
  tab.key_repeat("e")
  expect tab.is_visible("Monday afternoon")
}
