test "a sound save is read back whole" (log: Journal) {
  expect read_save(json.encode(log)) == Reading { log }
}

test "a wide shot is saved by its name alone" {
  expect read_save(`{"moves":["wide_shot"]}`) == Reading { log: Journal { moves: [:wide_shot] } }
}

test "a save from before expeditions is a week, with its best scores and no damage" {
  expect read_save(`{"patch":11,"moves":["end_shift"],"best_scores":[[11,900]]}`) == Reading {
    log: Journal { moves: [:end_shift], best_scores: Map.of([11], patch => (patch, 900)) },
  }
}

test "whatever stands in place of the week, the best scores are kept" (
  number: json.Sample,
  moves: json.Sample,
  best_scores: Map<Int, Int>,
) {
  text = json.fill(
    `{"patch": ?, "moves": ?, "best_scores": ?}`,
    number.tree(),
    moves.tree(),
    best_scores,
  )
  reading = read_save(text)
  expect reading.log.best_scores == best_scores
  if json.try_decode<Journal>(text) is none {
    expect reading == Reading {
      log: Journal { best_scores },
      damage: Damage { kind: :week, lost_scores: :nothing },
    }
  }
}

test "nothing is guessed from a save that's cut short, even after its best scores" {
  text = each(
    `{"patch":4,"moves":["end_shift"],"best_scores":[[11,900],[4,700]]}`,
    `{"best_scores":[[11,900],[4,700]],"patch":4,"moves":["end_shift"]}`,
    `{"patch":4,"kind":"expedition","moves":[],"best_scores":[[11,900]],"best_expeditions":[[4,70]]}`,
  )
  for size in 0..text.size {
    expect read_save(text.first_bytes(size))
      == Reading { damage: Damage { kind: none, lost_scores: :everything } }
  }
}

test "nothing is guessed from a list of best scores that's missing or unsound" {
  text = each(
    `{"patch":0}`,
    `{"patch":0,"best_scores":null}`,
    `{"patch":0,"best_scores":[[11,900],[4]]}`,
    `{"patch":0,"best_scores":[[11,900],[11,700]]}`,
    `{"patch":4,"best_scores":[[11,900],[4,"700"]]}`,
  )
  expect read_save(text) == Reading { damage: Damage { kind: :week, lost_scores: :everything } }
}

// In place of a sound list, a damaged save might have one of these, or none at all.
const unsound_lists: List<Text> = [
  "null",
  "7",
  "[[11,900],[4]]",
  "[[11,900],[11,700]]",
  `[[4,"70"]]`,
]

fn member(name: Str, sound: Str, is_sound: Bool, flaw: Int) -> Text {
  if is_sound { return `,"` + name + `":` + sound }
  `,"` + name + `":` + (unsound_lists.get(flaw) else return "")
}

test "each list of best scores is kept just if it's sound, whatever became of the other" {
  (has_weeks, has_expeditions, lost) = each(
    (true, true, LostScores.nothing),
    (false, true, LostScores.weeks),
    (true, false, LostScores.expeditions),
    (false, false, LostScores.everything),
  )
  (saved_kind, kind) =
    each(("week", some(GameKind.week)), ("expedition", some(GameKind.expedition)), ("picnic", none))
  flaw = each(0..=unsound_lists.size)
  reading = read_save(
    json.fill(`{"patch":4,"moves":["fly"],"kind":?}`, saved_kind).replace("}", "")
      + member("best_scores", "[[11,900]]", has_weeks, flaw)
      + member("best_expeditions", "[[11,115]]", has_expeditions, flaw)
      + "}"
  )
  var log = Journal {}
  if has_weeks { log.best_scores[11] = 900 }
  if has_expeditions { log.best_expeditions[11] = 115 }
  expect reading == Reading { log, damage: Damage { kind, lost_scores: lost } }
}
