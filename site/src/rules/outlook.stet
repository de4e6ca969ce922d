// What the field leader can tell about a find, and what the coming shift will do to it.
import ./find { Find, Loss }
import ./season { Season }

// A find shows as a dark shape through this many centimeters of ice.
pub const clear_depth = 16

pub type Stage = unseen | shadow | emerging | free | settled

pub fn stage(season: Season, found: Find) -> Stage {
  if found.fate is not none { return :settled }
  if found.is_free(season.ice) { return :free }
  if found.exposed_count(season.ice) > 0 { return :emerging }
  if found.parts.any(part => part.cover(season.ice) <= clear_depth) { :shadow } else { :unseen }
}

pub fn is_in_sight(season: Season, found: Find) -> Bool {
  stage(season, found) is :shadow | :emerging | :free
}

pub fn in_sight(season: Season) -> List<Int> {
  List.filled_by(season.finds.size, i => i).filter(i => is_in_sight(season, season.finds[i]))
}

// The forecast is the shift itself, played on a copy, so the two can't disagree.
pub fn forecast(season: Season) -> Season { season.after(:end_shift) }

pub type Threat = decay(Int) | wash | loss(Loss)

pub fn threat(now: Find, later: Find) -> Threat? {
  if now.fate is not none { return none }
  if later.fate is some(:lost(loss)) { return :loss(loss) }
  if later.place() != now.place() { return :wash }
  damage = now.condition() - later.condition()
  if damage > 0 { :decay(damage) } else { none }
}
