import ./migration { Move }
import ./samples { history_at, sample_steps }

fn goal_of(target: Size) -> Goal { Goal { steps: sample_steps(7), target } }

const goal = goal_of(7)
const stranded = Repair { failed_step: 5, failure: "step 5 (old) failed: long ago", restore: 1 }

fn next(edit migration: Migration) -> Move { migration.next_move(goal) else panic("no move") }

// A database that was found at `start`, and upgraded to `version`.
fn upgraded(start: Size, version: Size) -> Migration {
  var migration = Migration()
  migration.note_history(goal, history_at(start), 1)
  for _ in start..version { migration.note_done(next(edit migration)) }
  migration
}

// One that was found at `start`, failed at `step`, and has been walked back to `version`.
fn failed(start: Size, step: Size, version: Size) -> Migration {
  var migration = upgraded(start, step - 1)
  migration.note_failure(next(edit migration), "bad SQL")
  for _ in version..step - 1 { migration.note_done(next(edit migration)) }
  migration
}

fn repair_of(step: Size, restore: Size) -> Repair {
  Repair { failed_step: step, failure: "step {step} (s{step}) failed: bad SQL", restore }
}

test "a rollback has a repair until it's known to have finished" {
  expect to_save_at_end(none, failed(2, 5, each(3, 4)), goal) == repair_of(5, restore: 2)
  expect to_save_at_end(none, failed(2, each(3, 5), 2), goal) is none

  var in_doubt = failed(2, 5, 3)
  in_doubt.note_lost_reply(next(edit in_doubt))
  expect to_save_at_end(none, in_doubt, goal) == repair_of(5, restore: 2)
  expect to_report_as_earlier(none, in_doubt, goal) is none
}

test "a repair closes at the target, at the failed step or at the version to restore" {
  version: Size = each(0..=7)
  expect (to_save_at_end(stranded, upgraded(version, version), goal_of(3)) is none)
    == [0, 1, 3, 5, 6, 7].has(version)
  expect to_save_at_end(stranded, upgraded(2, each(3, 5)), goal_of(3)) is none
  expect to_report_as_earlier(stranded, each(upgraded(2, 4), Migration()), goal) == stranded
}

test "passing the failed step on the way doesn't close a repair" {
  expect to_save_during_run(stranded, upgraded(3, 6), goal) == stranded
}

test "a new failure replaces the old one, and the version to restore stays" {
  expect to_report_as_earlier(stranded, failed(3, 4, 3), goal) == repair_of(4, restore: 1)
  expect to_report_as_earlier(stranded, failed(3, 7, each(3, 6)), goal) == repair_of(7, restore: 1)
}

test "a repair that FROM has closed doesn't come back" {
  expect to_save_during_run(stranded, upgraded(1, 3), goal) is none
  expect to_save_at_end(stranded, failed(5, 7, 5), goal) is none
  expect to_save_at_end(stranded, failed(5, 7, 6), goal) == repair_of(7, restore: 5)
  expect to_report_as_earlier(stranded, failed(5, 7, 6), goal) is none
}
