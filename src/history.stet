// A database's own record of the steps that it has had, oldest first. If that agrees with the
// official steps, its length is the database's version.
import json { Json }
import ./plan { Step }

pub data Entry { name: Text, sql: Text }

pub Entry is Json

pub fn Entry.of(step: Step) -> Entry { Entry { name: step.name, sql: step.up } }

// The first entry that isn't the official one. `number` counts from 1.
pub data Disagreement { number: Int, recorded: Text, difference: Difference }

pub type Difference = other_step(official: Text) | other_sql | past_last_step

// The history is exactly the first so many official steps, by name and by SQL.
pub spec fn agrees(history: [Entry], steps: [Step]) -> Bool {
  history.size <= steps.size and every i in 0..history.size {
    history[i].name == steps[i].name and history[i].sql == steps[i].up
  }
}

pub fn find_disagreement(history: [Entry], steps: [Step]) -> Disagreement? {
  claim (result is none) == agrees(history, steps)

  for index, entry in history {
    if compare(entry, steps.get(index)) is some(difference) {
      return Disagreement { number: index + 1, recorded: entry.name, difference }
    }
  }

  none
}

fn compare(entry: Entry, official: read Step?) -> Difference? {
  step = official else return :past_last_step
  if entry.name != step.name { return :other_step(step.name) }
  if entry.sql != step.up { return :other_sql }
  none
}
