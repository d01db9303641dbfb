// One stretch of work on one customer's database.
import ./driver { Change, Driver, Timing }
import ./history { agrees }
import ./migration { Goal, Migration, Move, Tries }

pub data Patience { lock_timeout: Duration, tries: Tries }

// If the migration has no outcome afterward, the database has to be visited again later.
pub fn visit(edit migration: Migration, customer: Str, goal: Goal, patience: Patience) {
  // Nothing is changed unless the history that was last read is the official one.
  claim before Driver.change(changed, _, _) {
    last Driver.read_history(changed, _) returned :history(recorded)
      and agrees(recorded, goal.steps)
  }

  // Each request is for an official step, and names just the steps that come before it.
  claim before Driver.change(_, change, _) {
    index = change.earlier.size
    index < goal.steps.size
      and change.step == goal.steps[index]
      and change.earlier == goal.steps[..index]
  }

  // No step past the target is applied, and no irreversible step is undone.
  claim before Driver.change(_, change, _) {
    match change.direction {
      :apply => change.earlier.size < goal.target
      :undo => not change.step.is_irreversible
    }
  }

  // No step is undone that the database had when its history was first read.
  claim before Driver.change(_, change, _) {
    if change.direction is :undo {
      if old migration.position is some(position) {
        change.earlier.size >= position.start
      } else {
        any Driver.read_history(_, _) returned :history(recorded) {
          change.earlier.size >= recorded.size
        }
      }
    }
  }

  claim if old migration.position is some(position) { migration.position?.start == position.start }

  timing = Timing { lock_timeout: patience.lock_timeout }
  match Driver.read_history(customer, timing) {
    :history(recorded) => migration.note_history(goal, recorded)
    :unreadable(reason) => return migration.note_unreadable(reason)
    :busy => return migration.note_setback(:busy, patience.tries)
    :timed_out | :canceled | :malformed => return migration.note_setback(:no_reply, patience.tries)
  }

  spec start = migration.position?.start
  while migration.next_move(goal) is some(move) {
    invariant if start is not none { migration.position?.start == start }

    match Driver.change(customer, change_for(move, goal), timing) {
      :done => migration.note_done(move)
      :busy => return migration.note_setback(:busy, patience.tries)
      :failed(reason) => migration.note_failure(move, reason)
      :other_history(recorded) => migration.note_other_history(goal, recorded)
      :timed_out | :canceled | :malformed => return
    }
  }
}

fn change_for(move: Move, goal: Goal) -> Change {
  index = move.number - 1
  Change { direction: move.direction, step: goal.steps[index], earlier: goal.steps[..index] }
}
