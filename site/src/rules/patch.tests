import ./dispatch
import ./museum
import ./outlook
import ./kit { Piece }
import ./season { Move }

fn attempt(edit season: Season, move: Move?) {
  _ = season.play(move else return) catch _ { return }
}

// Plays a week by rule of thumb: the most threatened find gets the first attention.
fn played(number: Int, uses_kit: Bool) -> Season {
  var season = lay_out(number)
  while not season.is_over() {
    for piece in Piece.all { attempt(edit season, :recall(piece)) }
    later = outlook.forecast(season)
    order = List
      .filled_by(season.finds.size, i => i)
      .filter(i => outlook.is_in_sight(season, season.finds[i]))
      .sorted_by(i => -urgency(season.finds[i], later.finds[i]))
    for i in order {
      if not season.finds[i].is_free(season.ice) { continue }
      attempt(edit season, :photograph(i))
      attempt(edit season, :lift(i))
    }

    for i in order {
      attempt(edit season, :photograph(i))
      if uses_kit and season.finds[i].fate is none { tend(edit season, i) }
    }

    attempt(edit season, :end_shift)
  }

  season
}

fn tend(edit season: Season, index: Int) {
  digging = dispatch.send(season, :digger, season.finds[index])
  attempt(
    edit season,
    if digging is none { dispatch.send(season, :blanket, season.finds[index]) } else { digging },
  )
}

fn urgency(now: Find, later: Find) -> Int {
  match outlook.threat(now, later) {
    none => 0
    some(:decay(damage)) => damage
    some(_) => 100
  }
}

fn expect_a_fair_start(number: Int) {
  season = lay_out(number)
  squares = season.finds.flat_map(found => found.place())
  expect Kind.all.all(kind => season.finds.count(found => found.kind == kind) == 1)
  expect season.finds.all(found => found.parts.size == found.kind.length)
  expect Set.of(squares).size == squares.size
  expect not season.finds.any(found => found.is_free(season.ice))
  expect season.finds.count(found => found.exposed_count(season.ice) > 0) == 3
}

test "every patch holds each object once, apart from the others and frozen in" (number: u16) {
  set_time_limit(120s)
  expect_a_fair_start(number)
}

test "each of the 9,999 patches that a player can choose has a fair start" {
  set_time_limit(120s)
  block = each(0..9)
  for i in 1..=1111 { expect_a_fair_start(block * 1111 + i) }
}

test "a patch depends only on its number" {
  expect lay_out(11) == lay_out(11) and lay_out(11) != lay_out(12)
}

test "the blankets and the diggers are worth using" {
  numbers = [1, 2, 3, 4, 11]
  idle = numbers.sum(number => museum.score(played(number, false).finds))
  busy = numbers.sum(number => museum.score(played(number, true).finds))
  expect busy > idle * 5 / 4
}

test "the museum shows each saved object once" {
  finds = played(each(1..6), each(false, true)).finds
  shown = museum.groups(finds).flat_map(group => group.finds) + museum.strays(finds)
  expect finds.all(
    found => shown.count(other => other == found) == (if found.fate == :saved { 1 } else { 0 })
  )
}
