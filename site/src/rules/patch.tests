import ./museum
import ./outlook
import ./kit { Piece }

fn attempt(edit week: Season, move: season.Move?) {
  _ = week.play(move else return) catch _ { return }
}

// Plays a week by rule of thumb: the most threatened find gets the first attention.
fn played(number: Int, uses_kit: Bool) -> Season {
  var week = lay_out(number)
  while not week.is_over() {
    for piece in Piece.all { attempt(edit week, :recall(piece)) }
    later = outlook.forecast(week)
    order = List
      .filled_by(week.finds.size, i => i)
      .filter(i => outlook.is_in_sight(week, week.finds[i]))
      .sorted_by(i => -urgency(week.finds[i], later.finds[i]))
    for i in order {
      if not week.finds[i].is_free(week.ice) { continue }
      attempt(edit week, :photograph(i))
      attempt(edit week, :lift(i))
    }

    for i in order {
      attempt(edit week, :photograph(i))
      if uses_kit and week.finds[i].fate is none { tend(edit week, i) }
    }

    attempt(edit week, :end_shift)
  }

  week
}

fn tend(edit week: Season, index: Int) {
  digging = outlook.send(week, :digger, week.finds[index])
  attempt(
    edit week,
    if digging is none { outlook.send(week, :blanket, week.finds[index]) } else { digging },
  )
}

fn urgency(now: Find, later: Find) -> Int {
  match outlook.threat(now, later) {
    none => 0
    some(:decay(damage)) => damage
    some(_) => 100
  }
}

fn expect_a_fair_start(number: Int) {
  week = lay_out(number)
  squares = week.finds.flat_map(found => found.place())
  expect Kind.all.all(kind => week.finds.count(found => found.kind == kind) == 1)
  expect week.finds.all(found => found.parts.size == found.kind.length)
  expect Set.of(squares).size == squares.size
  expect not week.finds.any(found => found.is_free(week.ice))
  expect week.finds.count(found => found.exposed_count(week.ice) > 0) == 3
}

test "every patch holds each object once, apart from the others and frozen in" (number: u16) {
  set_time_limit(120s)
  expect_a_fair_start(number)
}

test "each of the 9,999 patches that a player can choose has a fair start" {
  set_time_limit(120s)
  block = each(0..9)
  for i in 1..=1111 { expect_a_fair_start(block * 1111 + i) }
}

test "a patch depends only on its number" {
  expect lay_out(11) == lay_out(11) and lay_out(11) != lay_out(12)
}

test "the blankets and the diggers are worth using" {
  numbers = [1, 2, 3, 4, 11]
  idle = numbers.sum(number => museum.score(played(number, false).finds))
  busy = numbers.sum(number => museum.score(played(number, true).finds))
  expect busy > idle * 5 / 4
}

test "the museum shows each saved object once" {
  finds = played(each(1..6), each(false, true)).finds
  shown = museum.groups(finds).flat_map(group => group.finds) + museum.strays(finds)
  expect finds.all(
    found => shown.count(other => other == found) == (if found.fate == :saved { 1 } else { 0 })
  )
}
