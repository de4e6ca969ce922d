// What the field notebook says about the finds and the game.
import ./rules/catalog { Kind, Owner }
import ./rules/dispatch
import ./rules/find { Find, Loss }
import ./rules/kit { Piece, Tool }
import ./rules/museum { Group }
import ./rules/outlook { Threat, stage }
import ./rules/recovery { Damage }
import ./rules/schedule { GameKind }
import ./rules/season { Move, Refusal, Season }

// A find has no name until some of it has come out of the ice.
pub fn name(season: Season, found: Find) -> Str {
  if stage(season, found) is :unseen | :shadow { "Dark shape" } else { found.kind.label }
}

pub fn state(season: Season, found: Find) -> Text {
  if found.fate is some(:lost(loss)) { return "Lost: it {how_lost(loss)}" }
  match stage(season, found) {
    :unseen | :shadow => "Still under the ice"
    :emerging => "{found.exposed_count(season.ice)} of {found.parts.size} parts free"
    :free => "Free to lift"
    :settled => if found.fate == :saved { "Saved" } else { "Buried" }
  }
}

pub fn record(found: Find) -> Str {
  if found.is_recorded() { return "photographed in place" }
  if found.has_moved() { "washed out of place" } else { "not photographed" }
}

// What a saved find has earned.
pub fn caption(found: Find) -> Text {
  "{found.kind.label} · {found.condition()}% · +{museum.points_for(found)}"
}

// What became of a find that's no longer on the slope, in this kind of game.
pub fn fate(found: Find, kind: GameKind) -> Text {
  match found.fate else panic("the find is still on the slope") {
    :saved => caption(found)
    :lost(loss) => loss_report(found.kind, loss)
    :buried if kind == :expedition => "The {found.kind.noun()} stays in the ice."
    :buried => "The {found.kind.noun()} waits for another summer."
  }
}

pub fn group_caption(group: Group) -> Text {
  names = group.finds.map(found => found.kind.noun())
  "The {listed(names, article: "the ")} belong together: +{group.points()}"
}

// A guess at the owner helps the player to choose what to photograph. It proves nothing.
pub table hunch(owner: Owner) -> Str {
  :traveler  => "A traveler's?"
  :child     => "A child's?"
  :hauler    => "From a sled?"
  :hunter    => "A hunter's?"
  :dairymaid => "A dairymaid's?"
}

fn loss_report(kind: Kind, loss: Loss) -> Text { "The {kind.noun()} {how_lost(loss)}." }

table how_lost(loss: Loss) -> Str {
  :rotted     => "rotted away"
  :swept_away => "was swept into the river"
  :left_out   => "was left loose in the storm"
}

pub fn warning(threat: Threat) -> Text {
  match threat {
    :decay(damage) => "Will lose {damage}%"
    :wash => "Will wash downhill"
    :loss(:rotted) => "Will rot away"
    :loss(:swept_away) => "Will be swept away"
    :loss(:left_out) => "Will blow away"
  }
}

pub table refusal(reason: Refusal) -> Str {
  :week_over             => "The week is over."
  :expedition_over       => "The expedition is over."
  :winter                => "Nothing can be done until next summer."
  :not_winter            => "This summer isn't over yet."
  :diggers_gone          => "The diggers have gone home."
  :gone                  => "That's no longer on the slope."
  :hidden                => "There's nothing to photograph until part of it is out of the ice."
  :frozen_in             => "It can't be lifted until all of it is free of the ice."
  :photographed          => "You already have its photograph."
  :moved                 => "It has washed out of place, so a photograph would prove nothing."
  :no_time               => "You have no hours left in this shift."
  :no_time_for_wide_shot => "A wide shot takes 2 hours."
  :too_few_subjects      => "A wide shot needs at least two finds to photograph."
}

pub fn damage_report(damage: Damage) -> Text {
  game = damage.kind.map(kind => kind.name) else "game"
  fresh = if damage.kind == :week { "a new one" } else { "a new week" }
  match damage.lost_scores {
    :nothing => "Your saved {game} couldn't be read, so this is {fresh}. Your best scores are kept."
    :weeks => "Your saved {game} and your best week scores are lost to damage, so this is a new week. Your best expedition scores are kept."
    :expeditions => "Your saved {game} and your best expedition scores are lost to damage, so this is a new week. Your best week scores are kept."
    :everything => "Neither your saved {game} nor your best scores could be read, so both are lost."
  }
}

// `year` counts from 0.
pub fn ordinal(year: Int) -> Str { ["First", "Second", "Third"][year] }

pub fn duty(season: Season, piece: Piece) -> Text {
  if not season.kit.plots.has(piece) { return "in camp" }
  if dispatch.tended_by(season, piece) is some(index) { return "on find {index + 1}" }
  if dispatch.guarded_by(season, piece) is some(index) { return "guards find {index + 1}" }
  "on no find"
}

pub fn why_not_sent(season: Season, tool: Tool, found: Find) -> Text {
  if season.has_left(tool) { return refusal(:diggers_gone) }
  if found.fate is not none { return refusal(:gone) }
  if dispatch.best_plot(season, tool, found) is not none {
    return "Every {tool.name} is busy. Drag over the one that you can spare."
  }

  if tool == :blanket { return "All of it is shaded already." }
  if found.is_free(season.ice) { return "It's already free of the ice." }
  "Its frozen parts are under a blanket, or will be dug out in this shift."
}

// What it costs another find when Shade or Dig makes this move for `found`.
pub fn drawback(season: Season, found: Find, move: Move) -> Text? {
  :place(piece, plot) = move else return none
  if piece.tool != :blanket { return none }
  index = try dispatch.stopped_dig(season, found, plot)
  "That stops digging on find {index + 1}."
}

pub fn wide_shot_report(subjects: [Int]) -> Text {
  "Photographed finds {listed(subjects.map(index => "{index + 1}"))}."
}

// What happened to the finds in one shift, with the losses first.
pub fn news(before: Season, after: Season) -> List<Text> {
  var losses = List<Text>(), others = List<Text>(), scattered = List<Kind>()
  for i, was in before.finds {
    now = after.finds[i]
    subject = "The {now.kind.noun()}"
    if was.fate is not none { continue }
    if now.fate == :lost(:left_out) and after.schedule != :week {
      scattered.push(now.kind)
    } else if now.fate is some(:lost(loss)) {
      losses.push(loss_report(now.kind, loss))
    } else if now.place() != was.place() {
      others.push("{subject} washed downhill.")
    } else if now.is_free(after.ice) and not was.is_free(before.ice) {
      others.push("{subject} came free.")
    } else if now.exposed_count(after.ice) > 0 and was.exposed_count(before.ice) == 0 {
      others.push("{subject} appeared.")
    }
  }

  storm_report(scattered) + losses + others
}

// An expedition goes on after a storm, so all that it took shares a sentence, to fit a phone.
fn storm_report(kinds: [Kind]) -> List<Text> {
  if kinds.size < 2 { return kinds.map(kind => loss_report(kind, :left_out)) }
  ["The {listed(kinds.map(kind => kind.noun()), article: "the ")} were left loose in the storm."]
}

// Gives "a, b and c", with the article before all but the first.
fn listed(items: [Text], article: Str = "") -> Text {
  require items.size >= 2

  "{items[..items.size - 1].join(", {article}")} and {article}{items[items.size - 1]}"
}
