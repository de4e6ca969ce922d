// A line of coaching, which walks a new player through their first rescue.
import ./rules/catalog { Kind }
import ./rules/journal
import ./rules/museum
import ./rules/outlook
import ./rules/season { Season }

pub fn for_now(week: Season) -> Text? {
  if not week.is_under_way() { return none }
  if week.schedule.is_late_summer(week.shift) {
    return "A storm will take whatever thaws loose, so use Shade."
  }

  if week.schedule.ending(week.shift) != :calm {
    return "A storm comes tonight. Whatever is left lying loose will be lost."
  }

  if week.shift == 0 { return first_morning(week) }
  if week.hours > 0 and museum.saved(week.finds).is_empty() {
    if week.finds.first_where(found => outlook.stage(week, found) == :free) is some(found) {
      return "Select the {found.kind.label.lower_ascii()} and lift it, before the sun or a stream takes it."
    }
  }

  if week.shift == 3 {
    return "Ice under a blanket stands up and turns the streams aside. Drag one about, and watch where the water goes."
  }

  none
}

fn first_morning(week: Season) -> Text {
  if first_to_wash_away(week) is some(kind) {
    "A stream will take the {kind.label.lower_ascii()}. Move a blanket or a digger, and watch its flag."
  } else if week.kit.plots_of(:digger).is_empty() and is_safe_to_dig(week) {
    // An expedition's first morning can be too cool for one digger to free all of a long find.
    (time, aim) = if week.schedule == :week {
      ("one warm week", "free")
    } else {
      ("three short summers", "start on")
    }

    "You have {time} to save what you can. The {week.finds[0].kind.label.lower_ascii()} is nearly out, so press Dig to {aim} the rest of it."
  } else if not week.finds.any(found => found.is_recorded()) {
    "Photograph a find where it lies. That's the only way to prove what belonged together."
  } else if week.kit.plots_of(:blanket).is_empty() {
    "Whatever sticks out of the ice is decaying. Select another find, and press Shade."
  } else {
    "The flags show what this shift will cost each find. End the shift when you're ready."
  }
}

// On some patches the pit would draw in a stream, which takes the first find as it comes free.
fn is_safe_to_dig(week: Season) -> Bool {
  digging = outlook.send(week, :digger, week.finds[0]) else return false
  first_to_wash_away(journal.replay(week, [digging])) is none
}

fn first_to_wash_away(week: Season) -> Kind? {
  later = outlook.forecast(week)
  for i, found in week.finds {
    if outlook.threat(found, later.finds[i]) is some(:wash | :loss(:swept_away)) {
      return found.kind
    }
  }

  none
}
