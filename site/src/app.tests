import test_tabs
import ./playing { expedition_on, open_game }
import ./rules/samples { idle_expedition }

with test_tabs

test "random clicks and keys don't break the page" {
  set_time_limit(120s)
  open_game().run_random_steps(60)
}

test "random clicks and keys don't break an expedition, on either side of a winter" {
  set_time_limit(120s)
  open_game(save: expedition_on(11, idle_expedition(each(5, 7)))).run_random_steps(40)
}
