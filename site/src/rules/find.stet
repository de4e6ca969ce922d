// One object, from the day it lies frozen to the day its fate is settled.
import ./catalog { Kind }
import ./grid { Cell, Layer }

pub type Condition = Int where 0 <= it <= 100

// The piece of an object that's in one square. It lies `level` centimeters above the ground.
pub data Part { cell: Cell, level: Int, condition: Condition = 100 }

pub fn Part.is_exposed(self, ice: Layer) -> Bool { ice.at(@cell) <= @level }

// The depth of the ice that's still over it.
pub fn Part.cover(self, ice: Layer) -> Int { max(0, ice.at(@cell) - @level) }

pub type Loss = rotted | swept_away | left_out
pub type Fate = buried | saved | lost(Loss)

// `origin` is where it was dropped centuries ago, and `photo` is where it lay when photographed.
// It has no `fate` while it's still on the slope. `lifted_in` is the summer, counting from 0.
pub type Find {
  pub readonly kind: Kind,
  pub readonly parts: List<Part>,
  pub readonly origin: List<Cell>,
  pub readonly photo: List<Cell>? = none,
  pub readonly fate: Fate? = none,
  pub readonly lifted_in: Int? = none,
}
  claim (@lifted_in is not none) == (@fate == :saved)
  // With no parts it would count as free, however deep the ice.
  claim @parts.size > 0
  claim every method { follows(old self, self) }

// An object keeps its identity and its origin, and once it has a fate, nothing about it changes.
pub spec fn follows(was: Find, now: Find) -> Bool {
  now.kind == was.kind and now.origin == was.origin and (was.fate is none or now == was)
}

pub fn Find.new(kind: Kind, parts: [Part]) -> Find {
  require parts.size > 0
  claim result.kind == kind and result.parts == parts
  claim result.origin == parts.map(part => part.cell)
  claim result.photo is none and result.fate is none

  Find { kind, parts, origin: parts.map(part => part.cell) }
}

pub fn Find.place(self) -> List<Cell> { @parts.map(part => part.cell) }

pub fn Find.has_moved(self) -> Bool { @place() != @origin }

pub fn Find.is_recorded(self) -> Bool { @photo == some(@origin) }

pub fn Find.exposed_count(self, ice: Layer) -> Int { @parts.count(part => part.is_exposed(ice)) }

pub fn Find.is_free(self, ice: Layer) -> Bool { @parts.all(part => part.is_exposed(ice)) }

// An object is only as sound as its worst part.
pub fn Find.condition(self) -> Condition {
  @parts.map(part => part.condition).min() else panic("a find has no parts")
}

pub fn Find.photograph(edit self) {
  claim if @fate is none {
    self == Find { ..old self, photo: @photo } and @photo == some(@place())
  }

  claim @fate == old @fate

  if @fate is none { @photo = @place() }
}

pub fn Find.lift(edit self, ice: Layer, year: Int) {
  // Every caller has to prove that no ice lies over any part of it.
  proved require every part in @parts { ice.at(part.cell) <= part.level }
  proved require @fate is none
  claim self == Find { ..old self, fate: :saved, lifted_in: year }

  @fate = :saved
  @lifted_in = year
}

// `harm` is how harsh the shift was in each square.
pub fn Find.decay(edit self, ice: Layer, harm: Layer) {
  claim @parts.size == old @parts.size

  // Only exposed parts decay.
  claim every i, part in old @parts {
    if ice.at(part.cell) > part.level { @parts[i] == part }
  }

  claim every i, part in old @parts { @parts[i].condition <= part.condition }
  claim @fate == old @fate or @fate == :lost(:rotted)

  if @fate is not none { return }
  frailty = @kind.material.frailty
  @parts = @parts.map(part => part.weathered(ice, harm.at(part.cell) * frailty / 4))
  if @parts.any(part => part.condition == 0) { @fate = :lost(:rotted) }
}

fn Part.weathered(self, ice: Layer, damage: Int) -> Part {
  if not @is_exposed(ice) { return self }
  Part { ..self, condition: @condition - damage.clamp(0, @condition) }
}

// Water carries a loose object one row down, and leaves it on top of whatever ice is there.
pub fn Find.wash_down(edit self, across: Int, ice: Layer) {
  claim if not (old self).is_free(ice) { self == old self }
  claim @parts.size == old @parts.size
  claim every i, part in old @parts { @parts[i].condition == part.condition }
  claim @fate == old @fate or @fate == :lost(:swept_away)

  if @fate is not none or not @is_free(ice) { return }
  if @parts.any(part => part.cell.row == grid.rows - 1) {
    @fate = :lost(:swept_away)
    return
  }

  has_room = @parts.all(part => part.cell.step(across, 1) is not none)
  @parts = @parts.map(part => part.carried(if has_room { across } else { 0 }, ice))
}

fn Part.carried(self, across: Int, ice: Layer) -> Part {
  cell = @cell.step(across, 1) else panic("a part was carried off the grid")
  Part { ..self, cell, level: ice.at(cell) }
}

// A storm scatters whatever lies loose, and leaves what the ice still holds.
pub fn Find.face_storm(edit self, ice: Layer) {
  if @fate is none and @is_free(ice) { @fate = :lost(:left_out) }
}

// When the game ends, the first snow buries what the ice still holds, and its gale scatters
// whatever lies loose.
pub fn Find.face_first_snow(edit self, ice: Layer) {
  claim @fate is not none and (@fate == :saved) == (old @fate == :saved)
  claim @parts == old @parts

  if @fate is none {
    @fate = if @is_free(ice) { :lost(:left_out) } else { :buried }
  }
}
