import random { Rng }
import test_tabs { BrowserTab, css, wait }
import ./playing {
  click_slope, color, duties, duty_of, expedition_on, is_holding, is_red, open_game, outcomes,
  over_mitten, point, saved_journal, saved_season, scale, shade, tap_slope, week_on,
}
import ./rules/grid { Plot }
import ./rules/patch
import ./rules/samples { idle_expedition, idle_week }
import ./rules/season { Move, Season }
import ./scene/camera { Point }

with test_tabs

// Leaves the first blanket on the mitten, with the pointer dragging it over the sled runner.
fn start_dragging() -> BrowserTab {
  tab = open_game()
  tab.click("Move Blanket A")
  click_slope(tab, 300.0, 200.0)
  tab.pointer_down()
  point(tab, 650.0, 200.0)
  tab
}

test "a blanket is dragged from one find to another" {
  tab = start_dragging()
  tab.pointer_up()
  point(tab, 500.0, 500.0)
  expect duty_of(tab, :blanket_a) == "on find 3"
  expect tab.texts(css(".threat")) == ["Will lose 3%", "Will lose 4%"]
}

test "a blanket that's dragged off the picture goes back to camp" {
  tab = start_dragging()
  point(tab, 650.0, -30.0)
  tab.pointer_up()
  expect duty_of(tab, :blanket_a) == "in camp"
}

// Blanket A's duty, the mitten's warning, and whether gold foil is drawn beside the mitten. The
// mitten's flag has to agree, and be red only for a loss.
fn mitten_and_blanket(tab: BrowserTab) -> (Text, Text, Bool) {
  beside = color(tab, 255.0, 250.0)
  warning = tab.texts(css(".threat"))[1]
  expect is_red(color(tab, 320.0, 167.0)) == (warning == "Will rot away")
  (duty_of(tab, :blanket_a), warning, beside.r > beside.b)
}

test "a blanket that's dragged off the picture is shown in camp, and so is what that will cost" {
  set_time_limit(120s)
  in_camp = ("in camp", "Will rot away", false)
  on_mitten = ("on find 2", "Will lose 2%", true)
  tab = open_game(save: week_on(11, idle_week(7)))
  shade(tab, 2)
  point(tab, 300.0, 215.0)
  tab.pointer_down()
  for (y, shown) in [(-30.0, in_camp), (215.0, on_mitten), (-30.0, in_camp)] {
    point(tab, 300.0, y)
    expect mitten_and_blanket(tab) == shown
  }

  tab.pointer_up()
  expect mitten_and_blanket(tab) == in_camp
  tab.click("Undo")
  expect mitten_and_blanket(tab) == on_mitten
}

test "a press on the slope becomes a drag once it has moved more than 12 of the picture's units" {
  set_time_limit(120s)
  tab = open_game(save: week_on(11, [:place(:blanket_a, over_mitten)]))
  point(tab, 300.0, 200.0)
  tab.pointer_down()
  for (x, is_drag) in [(311.0, false), (313.0, true)] {
    point(tab, x, 200.0)
    expect is_holding(tab) == is_drag
  }
}

test "Escape in the middle of a drag leaves the blanket where it was" {
  tab = start_dragging()
  expect duty_of(tab, :blanket_a) == "on find 3"
  tab.press("escape")
  tab.pointer_up()
  expect duty_of(tab, :blanket_a) == "on find 2"
}

type Grip = on_slope | after_click | after_key
type Release = let_go | enter | end_shift

// Half of these points are on the ice, and the rest are past an edge of the picture.
fn anywhere(edit rng: Rng) -> (F64, F64) {
  (x, y) = (200.0 + rng.float() * 600.0, 150.0 + rng.float() * 400.0)
  if rng.chance(0.5) { return (x, y) }
  [(x, -20.0), (x, 760.0), (-10.0, y), (1010.0, y)][rng.below(4)]
}

fn press_slope(tab: BrowserTab, spot: Point) {
  point(tab, spot.x, spot.y)
  tab.pointer_down()
}

test "however a drag begins, wherever it goes and however it ends, it does what was shown" {
  set_time_limit(120s)
  (grip, ending) = (Grip.all[each(0..Grip.all.size)], Release.all[each(0..Release.all.size)])
  var rng = random.new(Int(grip) * 10 + Int(ending))
  placings = Piece.all.map(piece => Move.place(piece, Plot { column: 3 * Int(piece), row: 2 }))
  tab = open_game(save: week_on(11, idle_week(4) + placings))
  for piece in Piece.all {
    season = saved_season(tab)
    spot = camera.plot_center(season.kit.plots.get(piece) else panic("it's in camp"), season.ice)
    match grip {
      :on_slope => {}
      :after_click => tab.click("Move {piece.label}")
      :after_key => tab.press("{Int(piece) + 1}")
    }

    press_slope(tab, spot)
    for _ in 0..=rng.below(2) {
      (x, y) = anywhere(edit rng)
      point(tab, x, y)
    }

    if rng.chance(0.2) { tab.press("left") }
    (shown, duty, warnings) = (duties(tab), duty_of(tab, piece), tab.texts(css(".threat")))
    if ending != :let_go {
      tab.press(if ending == :enter { "enter" } else { "e" })
    }

    tab.pointer_up()
    if ending == :end_shift {
      expect outcomes(tab) == warnings
      expect (duty == "in camp") == not saved_season(tab).kit.plots.has(piece)
      wait(1500ms)
    } else {
      expect duties(tab) == shown and tab.texts(css(".threat")) == warnings
    }

    expect not is_holding(tab)
  }
}

test "a finger that's on the slope as the week ends doesn't deaden the next week's" {
  tab = open_game(save: week_on(11, idle_week(13)))
  tab.tap("End the week")
  tab.finger_down(css("#slope"), 100.0, 100.0)
  wait(2s)
  tab.finger_up()
  tab.tap("Try this patch again")
  tap_slope(tab, 320.0, 216.0)
  expect tab.is_visible("2. Red mitten")
}

type Pointer = mouse | finger

fn press_button(tab: BrowserTab, pointer: Pointer, piece: Piece) {
  if pointer == :finger { return tab.finger_down("Move {piece.label}", 25.0, 20.0) }
  tab.point_at("Move {piece.label}", 25.0, 20.0)
  tab.pointer_down()
}

fn slide(tab: BrowserTab, pointer: Pointer, target: Str, x: F64, y: F64) {
  if pointer == :finger { tab.finger_move(target, x, y) } else { tab.point_at(target, x, y) }
}

fn slide_to_plot(tab: BrowserTab, pointer: Pointer, plot: Plot, season: Season) {
  (spot, size) = (camera.plot_center(plot, season.ice), scale(tab))
  slide(tab, pointer, css("#slope"), spot.x * size, spot.y * size)
}

fn let_go(tab: BrowserTab, pointer: Pointer) {
  if pointer == :finger { tab.finger_up() } else { tab.pointer_up() }
}

test "on a first visit a blanket is dragged out of camp onto the mitten, in one move" {
  set_time_limit(120s)
  tab = open_game()
  expect tab.is_visible("Will lose 4%")
  press_button(tab, :mouse, :blanket_a)
  slide_to_plot(tab, :mouse, over_mitten, patch.lay_out(11))
  expect duty_of(tab, :blanket_a) == "on find 2" and not tab.is_visible("Will lose 4%")
  tab.pointer_up()
  expect duty_of(tab, :blanket_a) == "on find 2" and not is_holding(tab)
  tab.reload()
  expect duty_of(tab, :blanket_a) == "on find 2" and tab.is_visible("3 hours to photograph or lift")
  tab.click("Undo")
  expect duty_of(tab, :blanket_a) == "in camp" and tab.is_disabled("Undo")
}

test "on a phone a finger drags Tomas onto the sandal, and the page doesn't scroll" {
  set_time_limit(120s)
  tab = open_game()
  tab.resize(390, 800)
  title = tab.bounding_box(css("h1"))
  press_button(tab, :finger, :tomas)
  slide_to_plot(tab, :finger, Plot { column: 14, row: 6 }, patch.lay_out(11))
  tab.finger_up()
  expect duty_of(tab, :tomas) == "on find 1" and tab.bounding_box(css("h1")) == title
}

test "a drag from a button that ends off the picture changes nothing" {
  set_time_limit(120s)
  tab = open_game()
  shade(tab, 2)
  shaded = saved_journal(tab)
  press_button(tab, :mouse, :blanket_a)
  tab.point_at(css("h1"), 50.0, 10.0)
  expect duty_of(tab, :blanket_a) == "on find 2"
  tab.pointer_up()
  expect duty_of(tab, :blanket_a) == "on find 2" and not is_holding(tab)
  press_button(tab, :mouse, :blanket_b)
  point(tab, 650.0, 200.0)
  expect duty_of(tab, :blanket_b) == "on find 3"
  tab.point_at(css("h1"), 50.0, 10.0)
  expect duty_of(tab, :blanket_b) == "in camp"
  tab.pointer_up()
  expect duty_of(tab, :blanket_b) == "in camp" and saved_journal(tab) == shaded
}

test "in late summer a digger's drag is refused once, and a blanket's isn't" {
  set_time_limit(120s)
  (tab, pointer) =
    (open_game(save: expedition_on(11, idle_expedition(6))), each(Pointer.mouse, :finger))
  for piece in [Piece.tomas, :blanket_a] {
    press_button(tab, pointer, piece)
    slide_to_plot(tab, pointer, over_mitten, saved_season(tab))
    let_go(tab, pointer)
  }

  expect tab.count(css(".toast")) == 1 and tab.is_visible("The diggers have gone home.")
  expect duty_of(tab, :tomas) == "in camp" and duty_of(tab, :blanket_a) == "on find 2"
}

type Ending = on_picture | off_picture | escape

test "any piece can be dragged from its button, wherever it is and whatever is in hand" {
  set_time_limit(120s)
  (pointer, width) = each((Pointer.mouse, 1280), (:finger, 1280), (:mouse, 390), (:finger, 390))
  var rng = random.new(width + Int(pointer))
  var moves: List<Move> = [:place(:blanket_b, over_mitten), :place(:ingrid, over_mitten)]
  tab = open_game(save: week_on(11, moves))
  tab.resize(width, 800)
  title = tab.bounding_box(css("h1"))
  for piece in Piece.all + Piece.all[rng.below(4)..][..2] {
    (season, was) = (saved_season(tab), duties(tab))
    plot = grid.plots[rng.below(grid.plots.size)]
    ending = if rng.chance(0.5) { Ending.on_picture } else { Ending.all[1 + rng.below(2)] }
    if rng.chance(0.4) { tab.press("{1 + rng.below(5)}") }
    press_button(tab, pointer, piece)
    slide_to_plot(tab, pointer, plot, season)
    expect tab.attribute("Move {piece.label}", "aria-pressed") == "true"
    match ending {
      :on_picture => if season.kit.plots.get(piece) != plot { moves.push(:place(piece, plot)) }
      :off_picture => slide(tab, pointer, css("h1"), 50.0, 10.0)
      :escape => tab.press("escape")
    }

    shown = (duties(tab), tab.texts(css(".threat")))
    expect ending == :on_picture or shown.0 == was
    let_go(tab, pointer)
    expect (duties(tab), tab.texts(css(".threat"))) == shown
    expect saved_journal(tab).moves == moves and not is_holding(tab)
    expect tab.bounding_box(css("h1")) == title
  }
}

test "after a drag, a shaky click or tap still picks a piece up, and so does Enter" {
  set_time_limit(120s)
  (tab, pointer) = (open_game(), each(Pointer.mouse, :finger))
  tab.resize(390, 800)
  for is_by_key in [false, true] {
    press_button(tab, pointer, :blanket_a)
    slide(tab, pointer, css("h1"), 50.0, 10.0)
    let_go(tab, pointer)
    if is_by_key {
      tab.press_in("Move Blanket A", "enter")
    } else {
      press_button(tab, pointer, :blanket_a)
      slide(tab, pointer, "Move Blanket A", 30.0, 23.0)
      let_go(tab, pointer)
    }

    expect is_holding(tab)
    tab.press("escape")
  }
}

test "a second finger doesn't disturb a drag, and a touch that's cut short places nothing" {
  set_time_limit(120s)
  tab = open_game()
  press_button(tab, :finger, :blanket_a)
  slide_to_plot(tab, :finger, over_mitten, patch.lay_out(11))
  tab.finger_down("Move Ingrid", 25.0, 20.0, finger: 2)
  tab.finger_up(finger: 2)
  expect duty_of(tab, :blanket_a) == "on find 2"
  tab.cancel_touch()
  expect duty_of(tab, :blanket_a) == "in camp" and not is_holding(tab) and tab.is_disabled("Undo")
  tab.tap("Move Blanket A")
  expect is_holding(tab)
}

test "a press on a button is a click until it has moved more than 16 pixels" {
  set_time_limit(120s)
  (tab, distance) = (open_game(), each(16.0, 17.0))
  press_button(tab, :mouse, :blanket_a)
  slide(tab, :mouse, "Move Blanket A", 25.0 + distance, 20.0)
  expect is_holding(tab) == (distance > 16.0)
  tab.pointer_up()
  expect is_holding(tab) == (distance <= 16.0)
}

test "a drag that's canceled doesn't turn into a click when it's let go on its button" {
  set_time_limit(120s)
  tab = open_game()
  press_button(tab, :mouse, :blanket_a)
  point(tab, 300.0, 200.0)
  if each(true, false) { tab.press("escape") } else { tab.store(:local, "journal", week_on(4, [])) }
  slide(tab, :mouse, "Move Blanket A", 25.0, 20.0)
  tab.pointer_up()
  expect not is_holding(tab)
}

test "a digger who has left is refused at the press, and that empties the hand" {
  set_time_limit(120s)
  tab = open_game(save: expedition_on(11, idle_expedition(6)))
  tab.press("1")
  press_button(tab, :mouse, :tomas)
  expect tab.is_visible("The diggers have gone home.") and not is_holding(tab)

  // The click that ends the press mustn't be refused too.
  tab.press("1")
  tab.pointer_up()
  expect is_holding(tab) and tab.count(css(".toast")) == 1
}

test "a finger that's on a button as the week ends doesn't deaden it for the next" {
  set_time_limit(120s)
  tab = open_game(save: week_on(11, idle_week(13)))
  tab.press("e")
  press_button(tab, :finger, :blanket_a)
  wait(2s)
  tab.finger_up()
  tab.click("Try this patch again")
  press_button(tab, :mouse, :blanket_a)
  slide_to_plot(tab, :mouse, over_mitten, patch.lay_out(11))
  tab.pointer_up()
  expect duty_of(tab, :blanket_a) == "on find 2"
}
