// When an unfinished rollback opens a repair, and when that closes. Nothing here touches a file.
import json { Json }
import ./migration { Goal, Migration, StepFailure, failure_text }

// `failure` is as the report worded it, since a later plan may not have that step.
pub data Repair { failed_step: Size, failure: Text, restore: Size }
  where restore < failed_step, "the version to restore has to be below the failed step"

pub Repair is Json { is_saved = true }

fn Repair.of(failure: StepFailure, restore: Size, goal: Goal) -> Repair {
  Repair { failed_step: failure.number, failure: failure_text(failure, goal), restore }
}

fn Repair.closes_at(self, version: Size?, goal: Goal) -> Bool {
  // A `?` closes nothing, and neither does a version that's partway, unless it's the target.
  claim if version is some(known) {
    result == (known == goal.target or not (@restore < known < @failed_step))
  } else {
    not result
  }

  known = version else return false
  known == goal.target or known >= @failed_step or known <= @restore
}

// The earlier repair, unless the version at which this run found the database has closed it.
fn inherited(earlier: Repair?, migration: Migration, goal: Goal) -> Repair? {
  repair = try earlier
  if repair.closes_at(migration.position?.start, goal) { none } else { repair }
}

// The repair that's open, leaving aside whether NOW closes it.
fn with_new_failure(earlier: Repair?, migration: Migration, goal: Goal) -> Repair? {
  kept = inherited(earlier, migration, goal)
  failure = migration.failure else return kept
  if kept is some(repair) { return Repair.of(failure, repair.restore, goal) }

  start = migration.position?.start else panic("a step runs only after the history is read")
  if migration.final_version() == start { none } else { Repair.of(failure, start, goal) }
}

// The repair that's open if the run leaves the database where it is. `earlier` is the one that was
// open when the run began.
pub fn left_open(earlier: Repair?, migration: Migration, goal: Goal) -> Repair? {
  spec from = migration.position?.start
  spec now = migration.final_version()

  // An earlier repair lasts until FROM or NOW closes it, and keeps its version to restore.
  claim if earlier is some(was) and not was.closes_at(from, goal) {
    latest = if migration.failure is some(failure) {
      Repair.of(failure, was.restore, goal)
    } else {
      was
    }

    if latest.closes_at(now, goal) { result is none } else { result == latest }
  }

  // Otherwise there's one just if this run didn't finish a rollback, and it's to restore FROM.
  claim if not (earlier is some(was) and not was.closes_at(from, goal)) {
    if migration.failure is some(failure) and now != from {
      result is some(repair) and repair.restore == from and repair.failed_step == failure.number
    } else {
      result is none
    }
  }

  // Being skipped opens no repair, closes none and changes none.
  claim if migration == Migration.skipped() { result == earlier }

  repair = try with_new_failure(earlier, migration, goal)
  is_inherited = inherited(earlier, migration, goal) is not none
  if is_inherited and repair.closes_at(migration.final_version(), goal) { none } else { repair }
}

// What the next run has to find if this one is killed. A version that's only on the way isn't NOW.
pub fn open_so_far(earlier: Repair?, migration: Migration, goal: Goal) -> Repair? {
  // A rollback that's under way always has a repair.
  claim if migration.outcome is none
      and migration.failure is some(failure)
      and migration.final_version() != migration.position?.start {
    result?.failed_step == failure.number
  }

  if migration.outcome is none { return with_new_failure(earlier, migration, goal) }
  left_open(earlier, migration, goal)
}

// The repair that's left open, if an earlier run opened it.
pub fn carried_over(earlier: Repair?, migration: Migration, goal: Goal) -> Repair? {
  claim result is none or (earlier is not none and result == left_open(earlier, migration, goal))

  claim if migration == Migration.skipped() { result == earlier }

  // A database that's still stranded isn't forgotten: it's unread, or found and left partway.
  claim if earlier is some(was) and migration.position is none { result?.restore == was.restore }
  claim if earlier is some(was)
      and migration.position is some(known)
      and known.version == known.start
      and was.restore < known.start < min(was.failed_step, goal.target)
      and (migration.failure?.number else was.failed_step) > known.start {
    result?.restore == was.restore
  }

  if inherited(earlier, migration, goal) is none { return none }
  left_open(earlier, migration, goal)
}
