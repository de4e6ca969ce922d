import random
import test_tabs { BrowserTab, css, wait }
import ../playing {
  click_slope, color, duty_of, end_shifts, is_holding, is_red, marked, open_game, saved_season,
  tap_slope, week_on,
}
import ../rules/grid { Plot }
import ../rules/outlook
import ../rules/samples { aimless_week, idle_week }
import ../scene/layout

with test_tabs

test "the ice shrinks back from the slope as the shifts go by" {
  set_time_limit(120s)
  tab = open_game()
  expect color(tab, 250.0, 590.0).r > 150
  end_shifts(tab, 12)
  expect tab.is_visible("Sunday morning")
  expect color(tab, 250.0, 590.0).r < 150
}

test "the mitten's exposed end is drawn red, and its frozen end as a shadow" {
  tab = open_game()
  expect is_red(color(tab, 320.0, 216.0))
  frozen = color(tab, 322.0, 182.0)
  expect frozen.r < frozen.b < 235
}

test "the ladle is drawn clear of the ice as the stream takes it" {
  tab = open_game(save: week_on(11, idle_week(7)))
  tab.set_frame_rate(10)
  wait(1s)
  tab.press("e")
  handle = color(tab, 561.0, 395.0, after: 900ms)
  expect is_red(handle)
}

// A phone is 390 wide and is tapped. Anything wider is clicked.
fn press(tab: BrowserTab, width: Int, x: F64, y: F64) {
  if width == 390 { tap_slope(tab, x, y) } else { click_slope(tab, x, y) }
}

fn show_at(tab: BrowserTab, width: Int) {
  tab.resize(width, 800)
  wait(1s)
}

test "the crossbar's flag selects the crossbar, though it stands over the tow rope" {
  set_time_limit(120s)
  (tab, width) = (open_game(save: week_on(11, idle_week(6))), each(1280, 390))
  show_at(tab, width)
  press(tab, width, 608.0, 282.0)
  tab.click("Photograph")
  expect marked(tab) == ["6"] and tab.is_visible("6. Sled crossbar")
  expect tab.is_visible("2 hours to photograph or lift")
}

fn flags_on(tab: BrowserTab) -> List<Flag> {
  season = saved_season(tab)
  width = tab.bounding_box(css("#slope")).width.round().to_int_clamped()
  layout.flags(season, outlook.forecast(season), layout.zoom_for(width))
}

fn is_selected(tab: BrowserTab, number: Int) -> Bool {
  tab.texts(css(".page h3"))[0].starts_with("{number}. ")
}

test "any point of any flag selects its find, whatever finds and kit lie under it" {
  set_time_limit(120s)
  (number, width) = each((1, 1280), (2, 390), (3, 600), (4, 390))
  moves = aimless_week(number)
  tab = open_game(save: week_on(number, moves[..moves.size * (number + 2) / 10]))
  show_at(tab, width)
  (standing, saved) = (flags_on(tab), tab.stored(:local, "journal"))
  expect standing.size >= 8
  var rng = random.new(number)
  for flag in standing {
    (center, length) = (flag.center(), F64(flag.box.right) - flag.center().x)
    for x in [center.x, center.x + rng.float() * (length - 4.0)] {
      press(tab, width, x, center.y + rng.float() * 12.0 - 6.0)
      expect is_selected(tab, flag.index + 1)
      tab.press("n")
    }
  }

  expect tab.stored(:local, "journal") == saved and not is_holding(tab)
}

test "each of the thirteen numbers opens the notebook at that number" {
  set_time_limit(120s)
  (tab, width) = (open_game(save: week_on(11, idle_week(6))), each(1280, 390))
  show_at(tab, width)
  standing = flags_on(tab)
  expect standing.size == 13
  for flag in reverse standing {
    press(tab, width, flag.center().x, flag.center().y)
    expect is_selected(tab, flag.index + 1)
  }
}

test "a flag doesn't stop a drag of the piece under it, or a piece from being put down" {
  set_time_limit(120s)
  under_flag = Plot { column: 9, row: 3 }
  tab = open_game(save: week_on(11, idle_week(6) + [:place(:blanket_a, under_flag)]))
  show_at(tab, 1280)
  click_slope(tab, 608.0, 282.0)
  expect is_selected(tab, 6) and tab.attribute("Move Blanket A", "aria-pressed") == "false"
  playing.select(tab, 1)
  tab.click("Move Blanket B")
  click_slope(tab, 608.0, 282.0)
  expect saved_season(tab).kit.plots.get(:blanket_b) == under_flag
  tab.pointer_down()
  playing.point(tab, 300.0, 215.0)
  tab.pointer_up()
  expect duty_of(tab, :blanket_b) == "on find 2" and is_selected(tab, 1)
}

test "while a shift plays out there are no flags to click" {
  tab = open_game(save: week_on(11, idle_week(5)))
  tab.set_frame_rate(4)
  tab.press("e")
  wait(500ms)
  click_slope(tab, 608.0, 282.0)
  expect is_selected(tab, 11)
}

test "the knife's flag and the sandal's can both be read and clicked, though they share a square" {
  set_time_limit(120s)
  (tab, width) = (open_game(save: week_on(405, idle_week(6))), each(1280, 390))
  show_at(tab, width)
  standing = flags_on(tab)
  for (number, heading, words, is_free) in [
    (6, "6. Left sandal", "−12%", false),
    (1, "1. Knife", "will be lost", true),
  ] {
    flag = standing.first_where(flag => flag.index + 1 == number) else panic("it has no flag")
    expect flag.threat.map(threat => layout.warning(threat).0) == words
    (center, size) = (flag.center(), F64(flag.zoom) / 100.0)

    // A free find's number is green and the other's gold, and only the knife's warning is red.
    disc = color(tab, center.x - 7.5 * size, center.y)
    expect (disc.g > disc.r) == is_free and disc.g > 150
    for x in [center.x + 18.0 * size, F64(flag.box.right) - 10.0 * size] {
      expect is_red(color(tab, x, center.y - 7.5 * size)) == is_free
    }

    // Its string ends in a dot of the same color.
    pin = flag.pin else panic("it has no string")
    expect color(tab, pin.x, pin.y) == disc
    press(tab, width, center.x, center.y)
    expect tab.is_visible(heading)
  }

  tab.press("e")
  expect tab.texts(css(".news"))[0].starts_with("The knife was swept into the river.")
}
