import json
import test_tabs { css }
import ./playing { duty_of, end_shifts, expedition_on, open_game, rescue, week_on }
import ./rules/samples { idle_expedition, idle_week }

with test_tabs

test "Undo takes back the moves of this shift, but not of the one before" {
  tab = open_game()
  expect tab.is_disabled("Undo")
  tab.click("Dig")
  tab.click("Photograph")
  tab.click("Undo")
  expect tab.texts(css(".hours")) == ["3 hours to photograph or lift"]
  expect duty_of(tab, :ingrid) == "on find 1"
  end_shifts(tab, 1)
  expect tab.is_disabled("Undo")
}

test "a reload carries on with the same week" {
  tab = open_game()
  tab.click("Dig")
  tab.click("Photograph")
  end_shifts(tab, 1)
  tab.reload()
  expect tab.is_visible("Monday afternoon")
    and tab.is_visible("Free to lift, photographed in place.")
}

test "two tabs share one week, and a find can't be lifted in both" {
  set_time_limit(120s)
  (first, second) = (open_game(), open_game())
  first.click("Dig")
  end_shifts(second, 1)
  first.click("Lift")
  expect first.is_visible("Lift it anyway")
  second.click("Photograph")
  second.click("Lift")
  expect not first.is_visible("Lift it anyway")
  expect first.texts(css(".tally")) == ["1 saved · 0 lost"]
}

test "the game can be played when nothing can be saved" {
  tab = open_game()
  tab.set_storage_full(true)
  tab.click("Photograph")
  expect tab.texts(css(".hours")) == ["2 hours to photograph or lift"]

  // A save that failed mustn't be taken for another tab's work, and is made up for later.
  for key in ["n", "p"] { tab.press(key) }
  tab.set_storage_full(false)
  for key in ["n", "p"] { tab.press(key) }
  tab.reload()
  expect tab.texts(css(".hours")) == ["0 hours to photograph or lift"]
}

test "an edited save can't lift a find that's frozen in" {
  tab = open_game(save: `{"moves":[{"lift":0},{"lift":99},{"photograph":0}]}`)
  expect tab.is_visible("1 of 2 parts free, photographed in place.")
  expect tab.texts(css(".tally")) == ["0 saved · 0 lost"]
}

test "a week that the first version saved opens on the same museum case" {
  tab = open_game(save: samples.old_save.utf8_lossy())
  expect tab.texts(css(".tally")) == ["7 saved · 7 lost · 1 buried"]
  expect tab.texts(css(".group h2")) == ["The traveler, about AD 300", "The child, about AD 850"]
  expect tab.texts(css(".score")) == ["322"] and tab.texts(css(".best")) == ["Your best here: 322"]
}

test "Undo skips a move that was refused, and what it took back stays so after a reload" {
  tab = open_game()
  tab.click("Photograph")
  tab.click("Lift")
  expect tab.texts(css(".hours")) == ["2 hours to photograph or lift"]
  tab.click("Undo")
  tab.reload()
  expect tab.texts(css(".hours")) == ["3 hours to photograph or lift"] and tab.is_disabled("Undo")
}

test "a lift that's undone puts the find back, so that it's only ever saved once" {
  tab = open_game()
  rescue(tab, 1)
  tab.click("Undo")
  expect tab.texts(css(".tally")) == ["0 saved · 0 lost"]
  expect tab.is_visible("Free to lift, photographed in place.")
  tab.click("Lift")
  expect tab.texts(css(".tally")) == ["1 saved · 0 lost"]
}

test "a week that's given up leaves no moves, no news and no score behind" {
  tab = open_game()
  rescue(tab, 1)
  expect tab.texts(css(".news")) == ["The left sandal came free."]
  for button in ["How to play", "Start a new week", "Give it up"] { tab.click(button) }
  expect not tab.screen().contains("came free")
  expect tab.stored(:local, "journal")
    == `{"patch":11,"kind":"week","moves":[],"best_scores":[],"best_expeditions":[]}`
}

test "the last shift warns of the storm, and a poor week leaves the best score standing" {
  var sunday = Journal { moves: idle_week(13) }
  sunday.record_score(500)
  tab = open_game(save: json.encode(sunday))
  expect tab.has_text(css(".advice"), "A storm comes tonight.")
  tab.click("End the week")
  test_tabs.wait(2s)
  expect tab.texts(css(".score")) == ["0"] and tab.texts(css(".best")) == ["Your best here: 500"]
}

test "a save that can't be read gives a fresh week on the first patch" {
  damaged = each(
    `{"patch":4,"moves":["end_sh`,
    `{"patch":10000,"moves":["end_shift"]}`,
    `{"patch":4,"moves":["end_shift",{"place":["tomas",{"column":15,"row":11}]}]}`,
  )
  tab = open_game(save: damaged)
  expect tab.is_visible("Monday morning") and tab.is_visible("1. Left sandal")
}

const scores_kept =
  "Your saved week couldn't be read, so this is a new one. Your best scores are kept."

const scores_lost = "Neither your saved game nor your best scores could be read, so both are lost."

test "a damaged week is reported, and its best scores are kept" {
  set_time_limit(120s)
  damaged = `{"patch":4,"moves":["end_shift",{"place":["tomas",{"column":15,"row":11}]}],"best_scores":[[11,900],[4,700]]}`
  tab = open_game(save: damaged)
  expect tab.is_visible("Monday morning") and tab.is_visible("1. Left sandal")
  expect tab.is_visible(scores_kept)
  tab.click("Photograph")
  tab.reload()
  expect tab.count(css(".damage")) == 0
  expect tab.stored(:local, "journal.unread") == damaged
  playing.finish_week(tab)
  expect tab.texts(css(".best")) == ["Your best here: 900"]
  expect playing.saved_journal(tab).best_scores.get(4) == 700
}

test "a save that's cut short is reported, with its best scores as lost" {
  tab = open_game(save: `{"patch":4,"moves":["end_sh`)
  expect tab.is_visible("Monday morning") and tab.is_visible("1. Left sandal")
  expect tab.texts(css(".damage")) == [scores_lost]
}

test "a first visit has no word of a damaged save" {
  tab = open_game()
  expect tab.is_visible("Monday morning") and tab.count(css(".damage")) == 0
}

test "a save whose moves are misspelt starts its game over, with no word of damage" {
  tab = open_game(
    save: `{"patch":4,"kind":"expedition","movez":["end_shift"],"best_scores":[[11,900]],"best_expeditions":[[4,70]]}`
  )
  expect tab.is_visible("Monday morning") and tab.is_visible("First summer")
  expect tab.is_visible("Gray · 1 of 3") and tab.count(css(".damage")) == 0
  tab.press("p")
  expect tab.stored(:local, "journal")
    == `{"patch":4,"kind":"expedition","moves":[{"photograph":0}],"best_scores":[[11,900]],"best_expeditions":[[4,70]]}`
}

const damaged_weeks: List<Text> = [
  `"patch":10000,"moves":["end_shift"]`,
  `"patch":4,"moves":["end_shift","fly"]`,
  `"patch":"4","moves":7`,
]

type Arrival = before_opening | heard | unheard

test "sound best scores outlast a damaged week, whenever the page comes upon it" {
  set_time_limit(120s)
  damaged = `{"best_scores":[[11,900],[4,700]],` + damaged_weeks[each(0..damaged_weeks.size)] + "}"
  arrival = Arrival.all[each(0..Arrival.all.size)]
  earlier: Str? = if arrival == :before_opening {
    damaged
  } else {
    each(none, some(`{"pa`), some(`{"patch":7}`))
  }

  tab = open_game(save: earlier)
  if arrival != :before_opening {
    tab.store(:local, "journal", damaged, is_heard: arrival == :heard)
  }

  // A tab that's behind drops this move, and catches up.
  if arrival == :unheard { tab.press("p") }
  expect tab.texts(css(".damage")) == [scores_kept]
  tab.press("p")
  expect tab.count(css(".damage")) == 0
  expect tab.stored(:local, "journal")
    == `{"patch":11,"kind":"week","moves":[{"photograph":0}],"best_scores":[[11,900],[4,700]],"best_expeditions":[]}`
  expect tab.stored(:local, "journal.unread") == damaged
}

test "rescued best scores outlast a save that fails, and go on to a new week in every tab" {
  set_time_limit(120s)
  damaged = `{"patch":0,"best_scores":[[11,900]]}`
  (tab, other) = (open_game(save: damaged), open_game())
  tab.set_storage_full(true)
  for key in ["p", "n", "p"] { tab.press(key) }
  expect tab.texts(css(".hours")) == ["1 hour to photograph or lift"]
  expect other.texts(css(".damage")) == [scores_kept]
  tab.set_storage_full(false)
  for button in ["How to play", "Start a new week", "Give it up"] { tab.click(button) }
  expect tab.count(css(".damage")) == 0 and other.count(css(".damage")) == 0
  other.press("e")
  expect tab.stored(:local, "journal")
    == `{"patch":11,"kind":"week","moves":["end_shift"],"best_scores":[[11,900]],"best_expeditions":[]}`
  expect tab.stored(:local, "journal.unread") == damaged
}

test "a new week doesn't wait for the old one's shift to play out" {
  tab = open_game()
  for button in ["End the shift", "How to play", "Start a new week", "Give it up"] {
    tab.click(button)
  }

  expect tab.is_visible("Monday morning")
  tab.click("End the shift")
  expect tab.is_visible("Monday afternoon")
}

test "a tab that slept through another's week doesn't erase that week or its best score" {
  newer = `{"patch":4,"moves":["end_shift"],"best_scores":[[11,500]]}`
  tab = open_game()
  tab.store(:local, "journal", newer, is_heard: false)
  tab.click("Photograph")
  expect tab.stored(:local, "journal") == newer
  expect tab.is_visible("Monday afternoon") and tab.is_visible("1. Red mitten")
  expect tab.is_visible("The game has moved on in another tab. This is where it stands now.")
  tab.click("Photograph")
  tab.reload()
  expect tab.texts(css(".hours")) == ["1 hour to photograph or lift"]
}

test "a tab that has caught up can save the very week that it had before" {
  tab = open_game()
  tab.click("Photograph")
  own = tab.stored(:local, "journal")
  tab.store(:local, "journal", `{"moves":[{"photograph":0},{"photograph":1}]}`, is_heard: false)
  for _ in 0..2 { tab.press("u") }
  expect tab.stored(:local, "journal") == own
}

data Attempt { shifts: Int = 0, keys: List<Text> = [], buttons: List<Text> = [] }

const ways_to_save: List<Attempt> = [
  Attempt { keys: ["1", "up", "enter"] },
  Attempt { keys: ["1", "up", "e"] },
  Attempt { shifts: 3, buttons: ["Lift", "Lift it anyway"] },
  Attempt { buttons: ["How to play", "Start a new week"] },
  Attempt { shifts: 3, buttons: ["How to play", "Start a new week", "Give it up"] },
  Attempt { shifts: 13, buttons: ["End the week"] },
  Attempt { shifts: 14, buttons: ["Try this patch again"] },
  Attempt { shifts: 14, buttons: ["Go to a new patch"] },
] + ["s", "d", "p", "w", "u", "e"].map(key => Attempt { keys: [key] })

test "whatever a tab does next, it leaves alone a save that it hasn't shown" {
  set_time_limit(120s)
  attempt = ways_to_save[each(0..ways_to_save.size)]
  newer = `{"patch":4,"moves":["end_shift",{"photograph":0}],"best_scores":[[11,500]]}`
  tab = open_game(save: week_on(11, idle_week(attempt.shifts)))
  tab.store(:local, "journal", newer, is_heard: false)
  for key in attempt.keys { tab.press(key) }
  for button in attempt.buttons { tab.click(button) }
  expect tab.stored(:local, "journal") == newer
  expect tab.is_visible("Monday afternoon") and tab.is_visible("1. Red mitten")
  expect tab.texts(css(".news")).join("") == "" and tab.count(css(".waiting")) == 0
}

data Question { saved: Text, buttons: List<Text>, yes: Text }

const tuesday = `{"moves":["end_shift","end_shift","end_shift"]}`
const first_winter = `{"kind":"expedition","moves":["end_shift","end_shift","end_shift","end_shift","end_shift","end_shift","end_shift"]}`

const questions: List<Question> = [
  Question { saved: tuesday, buttons: ["Lift"], yes: "Lift it anyway" },
  Question { saved: tuesday, buttons: ["How to play", "Start a new week"], yes: "Give it up" },
  Question {
    saved: first_winter,
    buttons: ["How to play", "Start an expedition"],
    yes: "Give it up",
  },
]

// Another tab makes one more move, plays on another patch, or goes on to another screen.
const changes: List<Text> = [
  `{"moves":["end_shift","end_shift","end_shift",{"photograph":1}]}`,
  first_winter.replace(`{"kind"`, `{"patch":4,"kind"`),
  samples.old_save.utf8_lossy(),
]

test "no question's answer is taken for a game that it didn't ask about" {
  set_time_limit(120s)
  (question, newer) = (questions[each(0..questions.size)], changes[each(0..changes.size)])
  is_heard = each(true, false)
  tab = open_game(save: question.saved)
  for button in question.buttons { tab.click(button) }
  expect tab.is_visible(question.yes)
  tab.store(:local, "journal", newer, is_heard: is_heard)
  if not is_heard { tab.click(question.yes) }
  expect not tab.is_visible(question.yes) and tab.stored(:local, "journal") == newer
  expect tab.is_visible("The game has moved on in another tab. This is where it stands now.")
    == not is_heard
}

test "a tab follows another from any point of an expedition to a week, and back after a reload" {
  set_time_limit(120s)
  (shifts, heading) = each(
    (6, "Late summer"),
    (14, "Second winter"),
    (19, "Wednesday afternoon"),
    (20, "An empty case"),
  )
  tab = open_game(save: expedition_on(11, idle_expedition(shifts)))
  expedition = tab.stored(:local, "journal")
  tab.store(:local, "journal", `{"patch":4,"moves":["end_shift"]}`)
  expect tab.is_visible("Monday afternoon") and tab.count(css(".shift")) == 14
  tab.store(:local, "journal", expedition)
  tab.reload()
  expect tab.is_visible(heading)
}

test "a damaged expedition isn't called a week, and its sound list of scores is kept" {
  set_time_limit(120s)
  tab = open_game(
    save: `{"patch":4,"kind":"expedition","moves":[],"best_scores":[[11]],"best_expeditions":[[11,115]]}`
  )
  expect tab.texts(css(".damage")) == [
    "Your saved expedition and your best week scores are lost to damage, so this is a new week. Your best expedition scores are kept.",
  ]
  tab.click("Photograph")
  expect tab.stored(:local, "journal")
    == `{"patch":11,"kind":"week","moves":[{"photograph":0}],"best_scores":[],"best_expeditions":[[11,115]]}`
}
