// The game in progress. Only the moves are kept, and the season is worked out from them.
import storage
import widgets/dialog
import widgets/toasts
import ./hand
import ./rules/dispatch
import ./rules/journal { Journal, PatchNumber }
import ./rules/museum
import ./rules/kit { Tool }
import ./rules/outlook
import ./rules/patch
import ./rules/recovery { Reading }
import ./rules/schedule { GameKind }
import ./rules/season { Move, Season, replay }
import ./words

// How long the end of a shift takes to play out on the screen.
pub const shift_time = 1400ms

const save_key = "journal"

// The game is played on `log`, and copied to `saved`, so that it goes on even if saving fails.
// `known` is what the browser held when this tab last looked.
live saved = storage.slot(save_key, Journal {})
live other_tabs = storage.watch(save_key, on.outside_change: catch_up())
var known = read_save()
pub var log = @known.log
pub live damage = @known.damage

var picked: Int? = none
pub var news: List<Text> = []

// While a shift plays out, this is the season as it was before.
pub var before: Season? = none

live patch_number = @log.patch
live kind = @log.kind
live start = patch.lay_out(@patch_number, @kind)

pub live season = replay(@start, @log.moves)
pub live in_sight = outlook.in_sight(@season)

// The find that the notebook is open at, which is the first in sight until one is picked.
pub live selected: Int? = if @picked is some(index) { index } else { @in_sight.first() }

// Returns false if this tab was behind, and so has only caught up.
pub fn begin(number: PatchNumber, kind: GameKind) -> ignorable Bool {
  if not keep(@log.new_game(number, kind)) { return false }
  drop_unfinished_work()
  true
}

// Every change to the journal comes through here. A tab that the browser has frozen doesn't hear
// what the others save, so it looks first. If it's behind, it catches up and returns false.
fn keep(take changed: Journal) -> ignorable Bool {
  if catch_up() {
    toasts.show("The game has moved on in another tab. This is where it stands now.")
    return false
  }

  @log = changed
  @saved.set(@log)
  @known = read_save()
  true
}

// The slot reads all of a save or none of it, so this goes to the text.
fn read_save() -> Reading { recovery.read_save(Storage.get(:local, save_key)) }

// Takes up whatever has been saved elsewhere, and returns false if nothing has.
fn catch_up() -> ignorable Bool {
  latest = read_save()
  if latest == @known { return false }
  @known = latest
  @log = @known.log
  drop_unfinished_work()
  true
}

// Nothing that was under way in one game or summer carries over to another.
fn drop_unfinished_work() {
  end_shift.stop()
  hand.cancel()
  @picked = none
  @news = []
  @before = none
}

// Asks about the game as it stands. If the game changes first, as it can in another tab, the
// question closes and counts as declined.
pub fn ask(title: Str, accept: Str, detail: Str = "", is_destructive: Bool = false) -> Bool {
  asked_about = @log
  await race(
    () => await dialog.confirm(
      title,
      detail: detail,
      accept: accept,
      is_destructive: is_destructive,
    ),
    () => {
      await until @log != asked_about
      false
    },
  )
}

pub fn select(index: Int) { @picked = index }

pub fn select_next() {
  current = @selected else -1
  @picked = @in_sight.first_where(index => index > current)
}

// Cuts short the shift that's playing out, since the player has moved on.
pub fn skip_ahead() { @before = none }

// Makes a move, or else says why it can't be made and returns false.
pub fn play(move: Move) -> ignorable Bool {
  var trial = copy @season
  trial.play(move) catch reason {
    toasts.show(words.refusal(reason))
    return false
  }

  // The notebook stays open at a find that's lifted, so that a second click can't lift another.
  @picked = @selected
  skip_ahead()
  var changed = copy @log
  changed.moves.push(move)
  if trial.is_over() { changed.record_score(museum.score(trial.finds)) }
  keep(changed)
}

pub fn return_next_summer() {
  if play(:return_next_summer) { drop_unfinished_work() }
}

pub fn undo() {
  var changed = copy @log
  changed.undo()
  keep(changed)
}

// Sends a spare blanket or digger to a find, or else says why none will go.
pub fn send(tool: Tool, index: Int) {
  if dispatch.send(@season, tool, @season.finds[index]) is some(move) {
    drawback = words.drawback(@season, @season.finds[index], move)
    if play(move) and drawback is some(warning) { toasts.show(warning) }
  } else {
    toasts.show(words.why_not_sent(@season, tool, @season.finds[index]))
  }
}

pub fn take_wide_shot() {
  subjects = @season.wide_shot_subjects()
  if play(:wide_shot) { toasts.show(words.wide_shot_report(subjects)) }
}

pub action lift(index: Int) {
  skip if running

  if @season.lift_refusal(index) is none and @season.photo_refusal(index) is none {
    is_sure = await ask(
      "Lift it without a photograph?",
      "Lift it anyway",
      detail: "You'll save an hour, but you can never prove what it belonged with.",
    )
    if not is_sure { return }
  }

  play(:lift(index))
}

pub action end_shift() {
  skip if running

  if not @season.is_under_way() { return }
  was = copy @season
  if not play(:end_shift) { return }
  @news = words.news(was, @season)
  @before = was
  if @picked is some(index) and not @in_sight.has(index) { @picked = none }
  await sleep(shift_time)
  @before = none
}
