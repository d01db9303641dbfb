// One stretch of work on one customer's database.
import ./driver { Change, Driver }
import ./history { agrees }
import ./migration { Goal, Migration, Move }

pub fn visit(edit migration: Migration, customer: Str, goal: Goal) {
  // Nothing is changed unless the history that was last read is the official one.
  claim before Driver.change(changed, _) {
    last Driver.read_history(changed) returned :history(recorded) and agrees(recorded, goal.steps)
  }

  match Driver.read_history(customer) {
    :history(recorded) => migration.note_history(goal, recorded)
    :unreadable(reason) => return migration.note_unreadable(reason)
    :timed_out | :canceled | :malformed => return
  }

  while migration.next_move() is some(move) {
    match Driver.change(customer, change_for(move, goal)) {
      :done => migration.note_done(goal, move)
      :other_history(recorded) => migration.note_other_history(goal, recorded)
      :timed_out | :canceled | :malformed => return
    }
  }
}

fn change_for(move: Move, goal: Goal) -> Change {
  index = move.number - 1
  Change { direction: move.direction, step: goal.steps[index], earlier: goal.steps[..index] }
}
