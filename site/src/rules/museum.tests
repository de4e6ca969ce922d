import ./catalog { Kind }
import ./grid { Layer }
import ./samples { lying }

const bare = Layer.filled(0)

type Handling = no_photo | photo | washed_then_photo | photo_then_washed

fn lifted(kind: Kind, handling: Handling, harm: Int = 0) -> Find {
  var found = lying(kind, 3, 3, [0, 0])
  found.decay(bare, Layer.filled(harm))
  if handling == :washed_then_photo { found.wash_down(0, bare) }
  if handling != :no_photo { found.photograph() }
  if handling == :photo_then_washed { found.wash_down(0, bare) }
  if found.fate is none and found.is_free(bare) { found.lift(bare, 0) }
  found
}

fn kinds(finds: [Find]) -> List<Kind> { finds.map(found => found.kind) }

test "only finds photographed in place are grouped, and one alone proves nothing" {
  finds = [
    lifted(:left_sandal, :photo),
    lifted(:right_sandal, :photo_then_washed),
    lifted(:staff, :no_photo),
    lifted(:bow, :photo),
    lifted(:arrow, :washed_then_photo),
  ]
  expect groups(finds).map(group => kinds(group.finds)) == [[:left_sandal, :right_sandal]]
  expect kinds(strays(finds)) == [:staff, :bow, :arrow]
  expect score(finds) == 50 + 50 + 40 + 50 + 40 + 40
}

test "a photograph of something that was then lost doesn't make a group" {
  var mitten = lying(:red_mitten, 3, 3, [0, 0])
  mitten.photograph()
  mitten.face_first_snow(bare)
  finds = [mitten, lifted(:toy_horse, :photo)]
  expect groups(finds).is_empty() and score(finds) == 50
}

test "three together are three links, and damage costs its share of the worth" {
  finds = [
    lifted(:red_mitten, :photo, harm: 50),
    lifted(:darned_mitten, :photo),
    lifted(:toy_horse, :photo),
  ]
  expect score(finds) == 30 + 60 + 50 + 120
}

test "a case with anything in it isn't called empty" {
  expect verdict(score([])) == "An empty case"
  expect verdict(score([lifted(:band, :no_photo, harm: 99)])) == "A drawer in the storeroom"
}

test verdict {
  299  => "A drawer in the storeroom"
  300  => "A corner of the village museum"
  599  => "A corner of the village museum"
  600  => "The pride of the county museum"
  849  => "The pride of the county museum"
  850  => "A room at the national museum"
  1049 => "A room at the national museum"
  1050 => "The find of the century"
}
