// When an unfinished rollback opens a repair, and when that closes. Nothing here touches a file.
// `earlier` is always the repair that was open when the run began.
import json { Json }
import ./migration { Goal, Migration, StepFailure, failure_text }

// `failure` is as the report worded it, since a later plan may not have that step.
pub data Repair { failed_step: Size, failure: Text, restore: Size }
  where restore < failed_step, "the version to restore has to be below the failed step"

pub Repair is Json { is_saved = true }

fn Repair.of(failure: StepFailure, restore: Size, goal: Goal) -> Repair {
  Repair { failed_step: failure.number, failure: failure_text(failure, goal), restore }
}

fn Repair.closes_at(self, version: Size?, goal: Goal) -> Bool {
  // A `?` closes nothing, and neither does a version that's partway, unless it's the target.
  claim if version is some(known) {
    result == (known == goal.target or not (@restore < known < @failed_step))
  } else {
    not result
  }

  known = version else return false
  known == goal.target or known >= @failed_step or known <= @restore
}

fn unless_closed_at(open: Repair?, version: Size?, goal: Goal) -> Repair? {
  repair = try open
  if repair.closes_at(version, goal) { none } else { repair }
}

// Puts this run's failure in the repair that FROM has left open, or else opens one if the database
// isn't back at FROM.
fn with_new_failure(kept: Repair?, migration: Migration, goal: Goal) -> Repair? {
  failure = migration.failure else return kept
  if kept is some(repair) { return Repair.of(failure, repair.restore, goal) }

  start = migration.position?.start else panic("a step runs only after the history is read")
  if migration.final_version() == start { none } else { Repair.of(failure, start, goal) }
}

// The repair that's open if the run leaves the database where it is.
pub fn to_save_at_end(earlier: Repair?, migration: Migration, goal: Goal) -> Repair? {
  spec from = migration.position?.start
  spec now = migration.final_version()

  // An earlier repair lasts until FROM or NOW closes it, and keeps its version to restore.
  claim if earlier is some(was) and not was.closes_at(from, goal) {
    latest = if migration.failure is some(failure) {
      Repair.of(failure, was.restore, goal)
    } else {
      was
    }

    if latest.closes_at(now, goal) { result is none } else { result == latest }
  }

  // Otherwise there's one just if this run didn't finish a rollback, and it's to restore FROM.
  claim if not (earlier is some(was) and not was.closes_at(from, goal)) {
    if migration.failure is some(failure) and now != from {
      result is some(repair) and repair.restore == from and repair.failed_step == failure.number
    } else {
      result is none
    }
  }

  // Being skipped opens no repair, closes none and changes none.
  claim if migration == Migration.skipped() { result == earlier }

  kept = unless_closed_at(earlier, migration.position?.start, goal)
  open = with_new_failure(kept, migration, goal)
  if kept is none { open } else { unless_closed_at(open, migration.final_version(), goal) }
}

// What the next run has to find if this one is killed. A version that's only on the way isn't NOW.
pub fn to_save_during_run(earlier: Repair?, migration: Migration, goal: Goal) -> Repair? {
  // A rollback that's under way always has a repair.
  claim if migration.outcome is none
      and migration.failure is some(failure)
      and migration.final_version() != migration.position?.start {
    result?.failed_step == failure.number
  }

  if migration.outcome is not none { return to_save_at_end(earlier, migration, goal) }
  with_new_failure(unless_closed_at(earlier, migration.position?.start, goal), migration, goal)
}

// The repair that's open at the end, if an earlier run opened it. The report says so of those.
pub fn to_report_as_earlier(earlier: Repair?, migration: Migration, goal: Goal) -> Repair? {
  claim result is none
    or (earlier is not none and result == to_save_at_end(earlier, migration, goal))

  claim if migration == Migration.skipped() { result == earlier }

  // A database that's still stranded isn't forgotten: it's unread, or found and left partway.
  claim if earlier is some(was) and migration.position is none { result?.restore == was.restore }
  claim if earlier is some(was)
      and migration.position is some(known)
      and known.version == known.start
      and was.restore < known.start < min(was.failed_step, goal.target)
      and (migration.failure?.number else was.failed_step) > known.start {
    result?.restore == was.restore
  }

  if unless_closed_at(earlier, migration.position?.start, goal) is none { return none }
  to_save_at_end(earlier, migration, goal)
}
