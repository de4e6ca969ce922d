import random
import test_tabs { BrowserTab, css }
import ../playing {
  duties, duty_of, expedition_on, is_holding, open_game, over_mitten, saved_journal, saved_season,
  week_on,
}
import ../rules/grid { Plot }
import ../rules/patch
import ../rules/samples { idle_expedition, idle_week }
import ../rules/season { Move, Season }
import ../scene/camera

with test_tabs

type Pointer = mouse | finger

fn press(tab: BrowserTab, pointer: Pointer, piece: Piece) {
  if pointer == :finger { return tab.finger_down("Move {piece.label}", 25.0, 20.0) }
  tab.point_at("Move {piece.label}", 25.0, 20.0)
  tab.pointer_down()
}

fn slide(tab: BrowserTab, pointer: Pointer, target: Str, x: F64, y: F64) {
  if pointer == :finger { tab.finger_move(target, x, y) } else { tab.point_at(target, x, y) }
}

fn slide_to_plot(tab: BrowserTab, pointer: Pointer, plot: Plot, season: Season) {
  (spot, scale) = (camera.plot_center(plot, season.ice), playing.scale(tab))
  slide(tab, pointer, css("#slope"), spot.x * scale, spot.y * scale)
}

fn release(tab: BrowserTab, pointer: Pointer) {
  if pointer == :finger { tab.finger_up() } else { tab.pointer_up() }
}

test "on a first visit a blanket is dragged out of camp onto the mitten, in one move" {
  set_time_limit(120s)
  tab = open_game()
  expect tab.is_visible("Will lose 4%")
  press(tab, :mouse, :blanket_a)
  slide_to_plot(tab, :mouse, over_mitten, patch.lay_out(11))
  expect duty_of(tab, :blanket_a) == "on find 2" and not tab.is_visible("Will lose 4%")
  tab.pointer_up()
  expect duty_of(tab, :blanket_a) == "on find 2" and not is_holding(tab)
  tab.reload()
  expect duty_of(tab, :blanket_a) == "on find 2" and tab.is_visible("3 hours to photograph or lift")
  tab.click("Undo")
  expect duty_of(tab, :blanket_a) == "in camp" and tab.is_disabled("Undo")
}

test "on a phone a finger drags Tomas onto the sandal, and the page doesn't scroll" {
  set_time_limit(120s)
  tab = open_game()
  tab.resize(390, 800)
  title = tab.bounding_box(css("h1"))
  press(tab, :finger, :tomas)
  slide_to_plot(tab, :finger, Plot { column: 14, row: 6 }, patch.lay_out(11))
  tab.finger_up()
  expect duty_of(tab, :tomas) == "on find 1" and tab.bounding_box(css("h1")) == title
}

test "a drag from a button that ends off the picture changes nothing" {
  set_time_limit(120s)
  tab = open_game()
  playing.shade(tab, 2)
  shaded = saved_journal(tab)
  press(tab, :mouse, :blanket_a)
  tab.point_at(css("h1"), 50.0, 10.0)
  expect duty_of(tab, :blanket_a) == "on find 2"
  tab.pointer_up()
  expect duty_of(tab, :blanket_a) == "on find 2" and not is_holding(tab)
  press(tab, :mouse, :blanket_b)
  playing.point(tab, 650.0, 200.0)
  expect duty_of(tab, :blanket_b) == "on find 3"
  tab.point_at(css("h1"), 50.0, 10.0)
  expect duty_of(tab, :blanket_b) == "in camp"
  tab.pointer_up()
  expect duty_of(tab, :blanket_b) == "in camp" and saved_journal(tab) == shaded
}

test "in late summer a digger's drag is refused once, and a blanket's isn't" {
  set_time_limit(120s)
  (tab, pointer) =
    (open_game(save: expedition_on(11, idle_expedition(6))), each(Pointer.mouse, :finger))
  for piece in [Piece.tomas, :blanket_a] {
    press(tab, pointer, piece)
    slide_to_plot(tab, pointer, over_mitten, saved_season(tab))
    release(tab, pointer)
  }

  expect tab.count(css(".toast")) == 1 and tab.is_visible("The diggers have gone home.")
  expect duty_of(tab, :tomas) == "in camp" and duty_of(tab, :blanket_a) == "on find 2"
}

type Ending = on_picture | off_picture | escape

test "any piece can be dragged from its button, wherever it is and whatever is in hand" {
  set_time_limit(120s)
  (pointer, width) = each((Pointer.mouse, 1280), (:finger, 1280), (:mouse, 390), (:finger, 390))
  var rng = random.new(width + Int(pointer))
  var moves: List<Move> = [:place(:blanket_b, over_mitten), :place(:ingrid, over_mitten)]
  tab = open_game(save: week_on(11, moves))
  tab.resize(width, 800)
  title = tab.bounding_box(css("h1"))
  for piece in Piece.all + Piece.all[rng.below(4)..][..2] {
    (season, was) = (saved_season(tab), duties(tab))
    plot = grid.plots[rng.below(grid.plots.size)]
    ending = if rng.chance(0.5) { Ending.on_picture } else { Ending.all[1 + rng.below(2)] }
    if rng.chance(0.4) { tab.press("{1 + rng.below(5)}") }
    press(tab, pointer, piece)
    slide_to_plot(tab, pointer, plot, season)
    expect tab.attribute("Move {piece.label}", "aria-pressed") == "true"
    match ending {
      :on_picture => if season.kit.plots.get(piece) != plot { moves.push(:place(piece, plot)) }
      :off_picture => slide(tab, pointer, css("h1"), 50.0, 10.0)
      :escape => tab.press("escape")
    }

    shown = (duties(tab), tab.texts(css(".threat")))
    expect ending == :on_picture or shown.0 == was
    release(tab, pointer)
    expect (duties(tab), tab.texts(css(".threat"))) == shown
    expect saved_journal(tab).moves == moves and not is_holding(tab)
    expect tab.bounding_box(css("h1")) == title
  }
}

test "after a drag, a shaky click or tap still picks a piece up, and so does Enter" {
  set_time_limit(120s)
  (tab, pointer) = (open_game(), each(Pointer.mouse, :finger))
  tab.resize(390, 800)
  for is_by_key in [false, true] {
    press(tab, pointer, :blanket_a)
    slide(tab, pointer, css("h1"), 50.0, 10.0)
    release(tab, pointer)
    if is_by_key {
      tab.press_in("Move Blanket A", "enter")
    } else {
      press(tab, pointer, :blanket_a)
      slide(tab, pointer, "Move Blanket A", 30.0, 23.0)
      release(tab, pointer)
    }

    expect is_holding(tab)
    tab.press("escape")
  }
}

test "a second finger doesn't disturb a drag, and a touch that's cut short places nothing" {
  set_time_limit(120s)
  tab = open_game()
  press(tab, :finger, :blanket_a)
  slide_to_plot(tab, :finger, over_mitten, patch.lay_out(11))
  tab.finger_down("Move Ingrid", 25.0, 20.0, finger: 2)
  tab.finger_up(finger: 2)
  expect duty_of(tab, :blanket_a) == "on find 2"
  tab.cancel_touch()
  expect duty_of(tab, :blanket_a) == "in camp" and not is_holding(tab) and tab.is_disabled("Undo")
  tab.tap("Move Blanket A")
  expect is_holding(tab)
}

test "a press on a button is a click until it has moved more than 16 pixels" {
  set_time_limit(120s)
  (tab, distance) = (open_game(), each(16.0, 17.0))
  press(tab, :mouse, :blanket_a)
  slide(tab, :mouse, "Move Blanket A", 25.0 + distance, 20.0)
  expect is_holding(tab) == (distance > 16.0)
  tab.pointer_up()
  expect is_holding(tab) == (distance <= 16.0)
}

test "a press on the slope becomes a drag once it has moved more than 12 of the picture's units" {
  set_time_limit(120s)
  tab = open_game(save: week_on(11, [:place(:blanket_a, over_mitten)]))
  playing.point(tab, 300.0, 200.0)
  tab.pointer_down()
  for (x, is_drag) in [(311.0, false), (313.0, true)] {
    playing.point(tab, x, 200.0)
    expect is_holding(tab) == is_drag
  }
}

test "a drag that's canceled doesn't turn into a click when it's let go on its button" {
  set_time_limit(120s)
  tab = open_game()
  press(tab, :mouse, :blanket_a)
  playing.point(tab, 300.0, 200.0)
  if each(true, false) { tab.press("escape") } else { tab.store(:local, "journal", week_on(4, [])) }
  slide(tab, :mouse, "Move Blanket A", 25.0, 20.0)
  tab.pointer_up()
  expect not is_holding(tab)
}

test "a digger who has left is refused at the press, and that empties the hand" {
  set_time_limit(120s)
  tab = open_game(save: expedition_on(11, idle_expedition(6)))
  tab.press("1")
  press(tab, :mouse, :tomas)
  expect tab.is_visible("The diggers have gone home.") and not is_holding(tab)

  // The click that ends the press mustn't be refused too.
  tab.press("1")
  tab.pointer_up()
  expect is_holding(tab) and tab.count(css(".toast")) == 1
}

test "a finger that's on a button as the week ends doesn't deaden it for the next" {
  set_time_limit(120s)
  tab = open_game(save: week_on(11, idle_week(13)))
  tab.press("e")
  press(tab, :finger, :blanket_a)
  test_tabs.wait(2s)
  tab.finger_up()
  tab.click("Try this patch again")
  press(tab, :mouse, :blanket_a)
  slide_to_plot(tab, :mouse, over_mitten, patch.lay_out(11))
  tab.pointer_up()
  expect duty_of(tab, :blanket_a) == "on find 2"
}
