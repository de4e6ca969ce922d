// How the finds are arranged and scored once the game is over.
import ./catalog { Owner }
import ./find { Find }

// Each pair of objects that's proved to belong together earns this much.
pub const points_per_link = 40

pub data Group { key owner: Owner, finds: List<Find> }

fn is_evidence(found: Find, owner: Owner) -> Bool {
  found.kind.owner == owner and found.fate == :saved and found.is_recorded()
}

// SPEC.md: finds are grouped only if they were photographed in their original places. So these are
// the ones that may be in this owner's group.
spec fn documented(owner: Owner, finds: [Find]) -> [Find] {
  finds.filter(
    found => found.kind.owner == owner
      and found.fate == :saved
      and found.photo == some(found.origin)
  )
}

// The belongings of one person that can be proved to go together. It takes at least two.
fn proved_for(owner: Owner, finds: [Find]) -> List<Find> {
  spec proved = documented(owner, finds)
  claim if proved.size >= 2 { result == proved } else { result.is_empty() }

  evidence = finds.filter(found => is_evidence(found, owner))
  if evidence.size >= 2 { evidence } else { [] }
}

pub fn groups(finds: [Find]) -> List<Group> {
  // An owner has one group if the photographs prove it, and otherwise none.
  claim every owner: Owner {
    result.count(group => group.owner == owner) == Int(documented(owner, finds).size >= 2)
  }

  // A group has all of the game's finds that belong in it, and nothing else.
  claim every group in result { group.finds == documented(group.owner, finds) }

  Owner.all
    .map(owner => Group { owner, finds: proved_for(owner, finds) })
    .filter(group => not group.finds.is_empty())
}

// These were saved, but nothing ties them to another find.
pub fn strays(finds: [Find]) -> List<Find> {
  saved(finds).filter(found => not proved_for(found.kind.owner, finds).has(found))
}

pub fn saved(finds: [Find]) -> List<Find> { finds.filter(found => found.fate == :saved) }

pub fn buried(finds: [Find]) -> List<Find> { finds.filter(found => found.fate == :buried) }

pub fn lost(finds: [Find]) -> List<Find> { finds.filter(found => found.fate is some(:lost(_))) }

// Each object is in exactly one of the three lists.
pub proof fn lists_everything_once(finds: [Find]) {
  require every found in finds { found.fate is not none }
  claim is_permutation(saved(finds) + buried(finds) + lost(finds), finds)
  claim every found in saved(finds) { found.fate == :saved }
  claim every found in buried(finds) { found.fate == :buried }
  claim every found in lost(finds) { found.fate is some(:lost(_)) }
}

// Between its groups and its strays, the case has each saved object exactly once, and no other.
pub proof fn shows_each_saved_object_once(finds: [Find], found: Find) {
  claim groups(finds).sum(group => group.finds.count_of(found)) + strays(finds).count_of(found)
    == (if found.fate == :saved { finds.count_of(found) } else { 0 })

  // It can only be in its own owner's group, and it's a stray just when it isn't there.
  own = proved_for(found.kind.owner, finds)
  only_its_owner_counts(groups(finds), found, own.count_of(found))
}

proof fn only_its_owner_counts(bays: [Group], found: Find, copies: Int) {
  require every group in bays {
    group.finds.count_of(found) == (if group.owner == found.kind.owner { copies } else { 0 })
  }

  claim bays.sum(group => group.finds.count_of(found))
    == copies * bays.count(group => group.owner == found.kind.owner)
}

pub fn points_for(found: Find) -> Int {
  // It earns its worst part's share of its worth, rounded up.
  claim every part in found.parts { (result - 1) * 100 < found.kind.worth * part.condition }
  claim any part in found.parts { result * 100 >= found.kind.worth * part.condition }

  (found.kind.worth * found.condition()).ceil_div(100)
}

pub fn Group.points(self) -> Int {
  // Two finds make one pair, and three make three.
  claim if @finds.size == 2 { result == points_per_link }
  claim if @finds.size == 3 { result == 3 * points_per_link }

  points_per_link * @finds.size * (@finds.size - 1) / 2
}

pub fn score(finds: [Find]) -> Int {
  // Only what was saved earns points, and each proved group earns its bonus once.
  claim result
    == finds.sum(found => if found.fate == :saved { points_for(found) } else { 0 })
      + groups(finds).sum(group => group.points())

  saved(finds).sum(points_for) + groups(finds).sum(group => group.points())
}

pub table verdict(points: Int) -> Str {
  0          => "An empty case"
  1..=299    => "A drawer in the storeroom"
  300..=599  => "A corner of the village museum"
  600..=849  => "The pride of the county museum"
  850..=1049 => "A room at the national museum"
  else       => "The find of the century"
}
