// Reads a save, and recovers what it can of one that's damaged.
import json { Json }
import ./journal { Journal }
import ./schedule { GameKind }

// A damaged save always loses its game, whose `kind` is none if even that can't be read.
pub data Damage { kind: GameKind?, lost_scores: LostScores }

// `weeks` and `expeditions` each mean that the other list was kept.
pub type LostScores = nothing | weeks | expeditions | everything

pub data Reading { log: Journal = Journal {}, damage: Damage? = none }

// The parts of a Journal that are worth having without the rest.
data WeekScores is Json { best_scores: Map<Int, Int> }
data ExpeditionScores is Json { best_expeditions: Map<Int, Int> }
data SavedKind is Json { kind: GameKind }

// Makes what it can of the browser's text, which is none on a first visit.
pub fn read_save(saved_text: Str?) -> Reading {
  text = saved_text else return Reading {}
  if json.try_decode<Journal>(text) is some(log) { return Reading { log } }
  weeks = json.try_decode<WeekScores>(text)?.best_scores
  expeditions = json.try_decode<ExpeditionScores>(text)?.best_expeditions
  is_old = predates_expeditions(text)
  Reading {
    log: Journal { best_scores: weeks else Map(), best_expeditions: expeditions else Map() },
    damage: Damage {
      kind: if is_old { :week } else { json.try_decode<SavedKind>(text)?.kind },
      lost_scores: lost_scores(is_old, weeks is not none, expeditions is not none),
    },
  }
}

// A save from before expeditions has neither of these, and its game can only be a week.
data NewerFields is Json { kind: json.RawJson? = none, best_expeditions: json.RawJson? = none }

fn predates_expeditions(text: Str) -> Bool {
  json.try_decode<NewerFields>(text) is some(NewerFields { kind: none, best_expeditions: none })
}

// A save from before expeditions had only the weeks' list, so it loses nothing or everything. The
// page mustn't tell its player that expedition scores were lost, or that they were kept.
table lost_scores(is_old: Bool, has_weeks: Bool, has_expeditions: Bool) -> LostScores {
  true  | true  | _     => :nothing
  true  | false | _     => :everything
  false | true  | true  => :nothing
  false | false | true  => :weeks
  false | true  | false => :expeditions
  false | false | false => :everything
}
