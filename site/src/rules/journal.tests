// A saved game is only a patch's number and a list of moves. So any change to the layout, the
// weather, the catalog, the melting or the refusals turns it into a different game.
//
// The figures here record what the first version did. If one no longer matches, players' saves have
// changed their meaning, so don't just paste in the new one. See "Old saves" in README.md.
import fnv
import ./catalog { Kind, Material }
import ./find { Fate }
import ./grid
import ./museum
import ./patch
import ./samples { aimless_expedition, aimless_week, old_save }
import ./season { Season, replay }

table code(fate: Fate?) -> Int {
  none                     => 0
  some(:saved)             => 1
  some(:buried)            => 2
  some(:lost(:rotted))     => 3
  some(:lost(:swept_away)) => 4
  some(:lost(:left_out))   => 5
}

// This takes in what a player could notice, and not how a season happens to store it.
fn fingerprint(season: Season, earlier: u32) -> u32 {
  var figures: List<Int> = [season.shift, season.hours, museum.score(season.finds)]
  for cell in grid.cells {
    figures.extend([season.ground.at(cell), season.ice.at(cell)])
  }

  for found in season.finds {
    figures.extend([Int(found.kind), code(found.fate), Int(found.is_recorded())])
    for part in found.parts {
      figures.extend([part.cell.column, part.cell.row, part.level, part.condition])
    }
  }

  var bytes = List<u8>()
  for figure in figures { bytes.put_le16(u16(figure)) }
  fnv.hash_32(bytes, earlier: earlier)
}

// There's one for each 1,111 patches.
const layouts: List<u32> = [
  2195505343, 2482343759, 718792323,
  3215864563, 3866826260, 274888547,
  3054573060, 3507654378, 407552298,
]

fn fingerprint_of_layouts(block: Int) -> u32 {
  var seen: u32 = 0
  for i in 1..=1111 { seen = fingerprint(patch.lay_out(block * 1111 + i), seen) }
  seen
}

test "all 9,999 patches are laid out as they were for the games that players have saved" {
  set_time_limit(120s)
  block = each(0..9)
  expect fingerprint_of_layouts(block) == layouts[block]
}

test "a hundred saved weeks play out as they did, shift by shift" {
  set_time_limit(120s)
  var seen: u32 = 0, fates = Set<Int>()
  for number in 99..=9999 by 100 {
    var season = patch.lay_out(number)
    for move in aimless_week(number) {
      season = replay(season, [move])
      if move == :end_shift { seen = fingerprint(season, seen) }
    }

    for found in season.finds { fates.add(code(found.fate)) }
  }

  expect fates == Set.of([1, 2, 3, 4, 5])
  expect seen == 91425754
}

// This figure is from the version that brought in expeditions.
test "a hundred saved expeditions play out as they did, shift by shift" {
  set_time_limit(120s)
  var seen: u32 = 0, fates = Set<Int>()
  for number in 99..=9999 by 100 {
    var season = patch.lay_out(number, :expedition)
    for move in aimless_expedition(number) {
      season = replay(season, [move])
      if move == :end_shift { seen = fingerprint(season, seen) }
    }

    for found in season.finds { fates.add(code(found.fate)) }
  }

  expect fates == Set.of([1, 2, 3, 4, 5])
  expect seen == 501029465
}

// This figure is from the version that brought in the wide shot.
test "a hundred saved games with wide shots play out as they did" {
  set_time_limit(120s)
  var seen: u32 = 0
  for number in 199..=9999 by 200 {
    for kind in GameKind.all {
      var season = patch.lay_out(number, kind)
      for move in aimless_expedition(number) {
        season = replay(season, [move])
        if move is :end_shift | :return_next_summer {
          season = replay(season, [:wide_shot])
          seen = fingerprint(season, seen)
        }
      }
    }
  }

  expect seen == 166326840
}

// The hundred weeks can miss a small change to a figure that seldom matters, such as iron's heft.
test "the materials and the objects are as they were" {
  expect Material.all.map(material => "{material.name} {material.frailty} {material.heft}")
    == ["wool 4 70", "hide 3 90", "wood 2 120", "iron 1 220"]
  rows = Kind.all.map(
    kind => "{kind.name} {kind.owner.name} {kind.material.name} {kind.length} {kind.worth}"
  )
  expect fnv.hash_32(rows.join(",")) == 526200423
}

test "a week that the first version saved is read back, and no move of it is refused" {
  log = json.decode<Journal>(old_save)
  var season = patch.lay_out(log.patch)
  for move in log.moves { season.play(move) }
  expect season == replay(patch.lay_out(log.patch), log.moves)
  expect museum.saved(season.finds).map(found => "{found.kind.name} {found.condition()}") == [
    "left_sandal 97",
    "red_mitten 71",
    "runner 74",
    "arrow 65",
    "crossbar 69",
    "toy_horse 69",
    "right_sandal 48",
  ]
  expect museum.buried(season.finds).map(found => found.kind) == [:knife]
  expect museum.score(season.finds) == 322 and log.best_score() == 322
}

test "the patch after the last is the first" {
  expect [1, 9998, 9999].map(number => Journal { patch: number }.next_patch()) == [2, 9999, 1]
}

test "Undo doesn't take the crew back into winter" {
  var log = Journal { moves: [:end_shift, :return_next_summer, :photograph(0)] }
  for _ in 0..2 { log.undo() }
  expect log.moves == [:end_shift, :return_next_summer] and not log.can_undo()
}

test "a worse week doesn't replace a patch's best score" {
  var log = Journal {}
  for score in [300, 500, 400] { log.record_score(score) }
  expect log.best_score() == 500
  expect Journal { ..log, patch: log.next_patch() }.best_score() == 0
}

test "a patch's best week and best expedition are kept apart" {
  var log = Journal {}
  log.record_score(900)
  log = log.new_game(11, :expedition)
  expect log.best_score() == 0
  for score in [115, 80] { log.record_score(score) }
  expect log.best_score() == 115 and log.new_game(11, :week).best_score() == 900
}
