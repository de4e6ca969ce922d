// A line of coaching, which walks a new player through their first rescue.
import ./rules/catalog { Kind }
import ./rules/dispatch
import ./rules/museum
import ./rules/outlook
import ./rules/season { Season }

pub fn for_now(season: Season) -> Text? {
  if not season.is_under_way() { return none }
  if season.schedule.is_late_summer(season.shift) {
    return "A storm will take whatever thaws loose, so use Shade."
  }

  if season.schedule.ending(season.shift) != :calm {
    return "A storm comes tonight. Whatever is left lying loose will be lost."
  }

  if season.shift == 0 { return first_morning(season) }
  if season.hours > 0 and museum.saved(season.finds).is_empty() {
    if season.finds.first_where(found => outlook.stage(season, found) == :free) is some(found) {
      return "Select the {found.kind.noun()} and lift it, before the sun or a stream takes it."
    }
  }

  if season.shift == 3 {
    return "Ice under a blanket stands up and turns the streams aside. Drag one about, and watch where the water goes."
  }

  none
}

fn first_morning(season: Season) -> Text {
  if first_to_wash_away(season) is some(kind) {
    "A stream will take the {kind.noun()}. Move a blanket or a digger, and watch its flag."
  } else if season.kit.plots_of(:digger).is_empty() and is_safe_to_dig(season) {
    // An expedition's first morning can be too cool for one digger to free all of a long find.
    (time, aim) = if season.schedule == :week {
      ("one warm week", "free")
    } else {
      ("three short summers", "start on")
    }

    "You have {time} to save what you can. The {season.finds[0].kind.noun()} is nearly out, so press Dig to {aim} the rest of it."
  } else if not season.finds.any(found => found.is_recorded()) {
    "Photograph a find where it lies. That's the only way to prove what belonged together."
  } else if season.kit.plots_of(:blanket).is_empty() {
    "Whatever sticks out of the ice is decaying. Select another find, and press Shade."
  } else {
    "The flags show what this shift will cost each find. End the shift when you're ready."
  }
}

// On some patches the pit would draw in a stream, which takes the first find as it comes free.
fn is_safe_to_dig(season: Season) -> Bool {
  digging = dispatch.send(season, :digger, season.finds[0]) else return false
  first_to_wash_away(season.after(digging)) is none
}

fn first_to_wash_away(season: Season) -> Kind? {
  later = outlook.forecast(season)
  for i, found in season.finds {
    if outlook.threat(found, later.finds[i]) is some(:wash | :loss(:swept_away)) {
      return found.kind
    }
  }

  none
}
