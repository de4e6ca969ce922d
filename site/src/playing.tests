// Steps that the page tests share. They play the first patch, where on Monday morning:
// - the left sandal is in column 14, rows 6 and 7, under 0 and 12 cm of ice
// - the red mitten is in column 4, rows 1 and 2, under 48 and 0 cm
// - the sled runner is in row 2, columns 10 to 13, under 0, 20, 40 and 61 cm
// - the arrow and the staff show as dark shapes, 6 and 13 cm down
import json
import test_tabs { BrowserTab, TestColor, css, open_blank_tab, wait }
import ./rules/grid { Plot }
import ./rules/journal { Journal, PatchNumber }
import ./rules/kit { Piece }
import ./rules/outlook
import ./rules/patch
import ./rules/season { Move, Season, replay }
import ./words

pub const over_mitten = Plot { column: 3, row: 1 }

// Opens the page in a new tab. With a `save`, the browser holds that text as the page loads.
// Without one, it's a first visit, or a second tab on whatever the first has saved.
pub fn open_game(
  save: Str? = none,
  width: Int = 1280,
  has_touch_screen: Bool = false,
) -> BrowserTab {
  tab = open_blank_tab()
  if has_touch_screen { tab.add_touch_screen() }
  if width != 1280 { tab.resize(width, 800) }
  if save is not none { tab.store(:local, "journal", save) }
  tab.visit("/")
  tab.set_frame_rate(1)
  tab
}

// These two give the save of a game in which these moves have been made.
pub fn week_on(number: PatchNumber, moves: List<Move>) -> Text {
  json.encode(Journal { patch: number, moves })
}

pub fn expedition_on(number: PatchNumber, moves: List<Move>) -> Text {
  json.encode(Journal { patch: number, kind: :expedition, moves })
}

pub fn saved_journal(tab: BrowserTab) -> Journal {
  json.decode<Journal>(tab.stored(:local, "journal") else panic("nothing was saved"))
}

pub fn saved_season(tab: BrowserTab) -> Season {
  log = saved_journal(tab)
  replay(patch.lay_out(log.patch, log.kind), log.moves)
}

// What the last shift really did to the finds in sight, in the words of the notebook's warnings.
pub fn outcomes(tab: BrowserTab) -> List<Text> {
  log = saved_journal(tab)
  start = patch.lay_out(log.patch)
  was = replay(start, log.moves[..log.moves.size - 1])
  now = replay(start, log.moves)
  outlook.in_sight(was)
    .filter_map(i => outlook.threat(was.finds[i], now.finds[i]))
    .map(words.warning)
}

pub fn end_shifts(tab: BrowserTab, count: Int) {
  for _ in 0..count {
    tab.click(css("#end-shift"))
    wait(1500ms)
  }
}

// Each piece's duty, in the order of the buttons.
pub fn duties(tab: BrowserTab) -> List<Text> { tab.texts(css(".duty")) }

pub fn duty_of(tab: BrowserTab, piece: Piece) -> Text { duties(tab)[Int(piece)] }

pub fn is_holding(tab: BrowserTab) -> Bool { tab.count(css(".tray [aria-pressed=true]")) > 0 }

// The numbers of the finds in the list that have a camera mark.
pub fn marked(tab: BrowserTab) -> List<Text> {
  tab.texts(css(".find:has([aria-label=photographed]) .tag"))
}

// The tests give positions in the picture's own units, in which it's 1000 wide.
pub fn scale(tab: BrowserTab, canvas: Str = "#slope") -> F64 {
  tab.bounding_box(css(canvas)).width / 1000.0
}

// It first waits for a frame to be drawn.
pub fn color(
  tab: BrowserTab,
  x: F64,
  y: F64,
  canvas: Str = "#slope",
  after: Duration = 1s,
) -> TestColor {
  wait(after)
  size = scale(tab, canvas: canvas)
  tab.color_at(css(canvas), x * size, y * size)
}

pub fn is_red(seen: TestColor) -> Bool { Int(seen.r) > Int(seen.b) + 50 }

pub fn is_stream(seen: TestColor) -> Bool { Int(seen.b) > Int(seen.r) + 120 }

pub fn point(tab: BrowserTab, x: F64, y: F64) {
  tab.point_at(css("#slope"), x * scale(tab), y * scale(tab))
}

pub fn click_slope(tab: BrowserTab, x: F64, y: F64) {
  point(tab, x, y)
  tab.pointer_down()
  tab.pointer_up()
}

pub fn tap_slope(tab: BrowserTab, x: F64, y: F64) {
  tab.finger_down(css("#slope"), x * scale(tab), y * scale(tab))
  tab.finger_up()
}

pub fn select(tab: BrowserTab, number: Int) { tab.click(css(".find .tag", text: "{number}")) }

pub fn shade(tab: BrowserTab, number: Int) {
  select(tab, number)
  tab.click("Shade")
}

// Puts both diggers on a find until it's free, and then lifts it.
pub fn rescue(tab: BrowserTab, number: Int, photographs: Bool = true) {
  select(tab, number)
  while not tab.has_text(css(".state"), "Free to lift") {
    for _ in 0..2 { tab.click("Dig") }
    end_shifts(tab, 1)
  }

  if photographs { tab.click("Photograph") }
  tab.click("Lift")
  if tab.is_visible("Lift it anyway") { tab.click("Lift it anyway") }
}

// Carries a piece from camp by the keys. The first arrow brings it to column 7, row 5.
pub fn carry(tab: BrowserTab, piece: Piece, plot: Plot) {
  for key in ["{Int(piece) + 1}", "up"] { tab.press(key) }
  for _ in 0..(plot.column - 7).abs() {
    tab.press(if plot.column < 7 { "left" } else { "right" })
  }

  for _ in 0..(plot.row - 5).abs() {
    tab.press(if plot.row < 5 { "up" } else { "down" })
  }

  tab.press("enter")
}

// Digs for a find that has its photograph, lifts it, and sends the diggers back to camp.
pub fn dig_out(tab: BrowserTab, number: Int, diggers: [Piece], plot: Plot, shifts: Int) {
  for digger in diggers { carry(tab, digger, plot) }
  end_shifts(tab, shifts)
  select(tab, number)
  tab.click("Lift")
  expect tab.is_visible("Saved, photographed in place.")
  for digger in diggers {
    for button in ["Move {digger.label}", "Back to camp"] { tab.click(button) }
  }
}

pub fn finish_week(tab: BrowserTab) {
  while tab.is_visible(css("#end-shift")) { end_shifts(tab, 1) }
}
