// The fifteen objects in the ice, and the five people who lost them.

// `frailty` is how fast it decays, and `heft` is the flow of water that it takes to move it.
pub table Material | label: Str | frailty: Size | heft: Int {
  wool             | "Wool"     | 4             | 70
  hide             | "Hide"     | 3             | 90
  wood             | "Wood"     | 2             | 120
  iron             | "Iron"     | 1             | 220
}

pub type Owner = traveler | child | hauler | hunter | dairymaid

// `length` is in squares, and `worth` is the points that it earns in perfect condition.
pub table Kind  | label: Str      | owner: Owner | material: Material | length: Size | worth: Size {
  left_sandal   | "Left sandal"   | :traveler    | :hide              | 2            | 50
  right_sandal  | "Right sandal"  | :traveler    | :hide              | 2            | 50
  staff         | "Walking staff" | :traveler    | :wood              | 4            | 40
  red_mitten    | "Red mitten"    | :child       | :wool              | 2            | 60
  darned_mitten | "Darned mitten" | :child       | :wool              | 2            | 60
  toy_horse     | "Toy horse"     | :child       | :wood              | 2            | 50
  runner        | "Sled runner"   | :hauler      | :wood              | 4            | 50
  crossbar      | "Sled crossbar" | :hauler      | :wood              | 3            | 40
  rope          | "Tow rope"      | :hauler      | :hide              | 2            | 40
  bow           | "Elm bow"       | :hunter      | :wood              | 4            | 50
  arrow         | "Arrow"         | :hunter      | :wood              | 3            | 40
  quiver        | "Quiver"        | :hunter      | :hide              | 3            | 50
  ladle         | "Ladle"         | :dairymaid   | :wood              | 2            | 30
  knife         | "Knife"         | :dairymaid   | :iron              | 2            | 30
  band          | "Woven band"    | :dairymaid   | :wool              | 3            | 60
}

// What it's called in the middle of a sentence.
pub fn Kind.noun(self) -> Text { @label.lower_ascii() }
