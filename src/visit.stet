// One stretch of work on one customer's database.
import tasks
import ./answers {
  are_lost_replies_settled, has_had_setback, has_lost_reply, has_read_history,
  has_seen_disagreement, has_undo_failed, is_last_reply_lost, last_change_explains, last_reply_gave,
  no_answer_is_past, was_last_answer, was_unreadable,
}
import ./driver { Change, Driver, Timing }
import ./history { agrees }
import ./migration { Goal, Migration, Move, Position, Tries }

part visit_terms

pub data Patience { lock_timeout: Duration, reply_timeout: Duration, tries: Tries }

fn Patience.timing(self) -> Timing {
  Timing { lock_timeout: @lock_timeout, deadline: Clock.monotonic() + @reply_timeout }
}

// What a visit is to do. One that `follows_interrupt` settles a lost reply and goes on with a
// rollback, but no more.
pub data Assignment {
  customer: Str,
  goal: read Goal,
  patience: Patience,
  follows_interrupt: Bool = false,
}

// The run's brake, which all its visits share. It's told the moment that a step fails.
pub port SharedBrake {
  note_failure()
  is_halted() -> Bool
}

// If the migration has no outcome afterward, the database has to be visited again later.
// `save_repair` is given the customer and its progress before each change.
pub fn visit(edit migration: Migration, assignment: Assignment, save_repair: fn(Str, Migration)) {
  spec goal = assignment.goal

  // A database that has its outcome is never visited again.
  require migration.outcome is none

  // Nothing is changed unless the history that was last read is the official one.
  claim before Driver.change(changed, _, _) {
    last Driver.read_history(changed, _) returned :history(recorded)
      and agrees(recorded, goal.steps)
  }

  // Once any answer has shown a wrong history, nothing is changed, and there's no later visit.
  claim before Driver.change { not has_seen_wrong_history(goal) }
  claim if has_seen_wrong_history(goal) { migration.outcome is not none }

  // Nor is anything changed once the database has been found unreadable, as a link is.
  claim before Driver.change { not was_unreadable() }

  // Each request is for an official step, and names just the steps that come before it.
  claim before Driver.change(_, change, _) {
    index = change.earlier.size
    index < goal.steps.size
      and change.step == goal.steps[index]
      and change.earlier == goal.steps[..index]
  }

  // No step past the target is applied, and no irreversible step is undone.
  claim before Driver.change(_, change, _) {
    match change.direction {
      :apply => change.earlier.size < goal.target
      :undo => not change.step.is_irreversible
    }
  }

  // Every undo has a down that isn't blank.
  claim before Driver.change(_, change, _) {
    if change.direction is :undo { change.step.down is some(sql) and not sql.is_blank() }
  }

  // No step is undone that the database had when its history was first read.
  claim before Driver.change(_, change, _) {
    if change.direction is :undo {
      if old migration.position is some(position) {
        change.earlier.size >= position.start
      } else {
        any Driver.read_history returned :history(recorded) { change.earlier.size >= recorded.size }
      }
    }
  }

  // After a lost reply, nothing more is sent until the history has been read again.
  claim before Driver.change { are_lost_replies_settled() }

  // Every request is for this customer.
  claim before Driver.read_history(asked, _) { asked == assignment.customer }
  claim before Driver.change(changed, _, _) { changed == assignment.customer }

  // The history is read at the start, and after that only to settle a lost reply.
  claim before Driver.read_history { not Driver.change called or is_last_reply_lost() }

  // Each change starts from the version that the database last gave. So none is skipped, and one
  // that the history shows as done isn't sent again.
  claim before Driver.change(_, change, _) { was_last_answer(change.version_before()) }

  // No step is applied that the database has been known to have, in this visit or an earlier one.
  claim before Driver.change(_, change, _) {
    if change.direction is :apply {
      (old migration).is_going_up()
        and (old migration).reached() <= change.earlier.size
        and no_answer_is_past(change.earlier.size)
    }
  }

  // The next visit is told where the database started, and how far it has got. These are one claim
  // because the prover doesn't find a proof of the first by itself.
  claim keeps_start(old migration.position, migration.position)
    and has_only_risen(old migration, migration)

  // The version for the report is the one that the database last gave, in this visit or before.
  claim if migration.final_version() is some(version) {
    (was_last_answer(version)
        and are_lost_replies_settled()
        and not has_seen_disagreement(goal.steps))
      or (not has_read_history() and (old migration).final_version() == version)
  }

  // And it's missing just if no history could be read or trusted, or a step is in doubt.
  claim (migration.final_version() is none)
    == (migration.position is none
      or migration.unanswered is not none
      or was_unreadable()
      or has_seen_disagreement(goal.steps))
  claim migration.final_version() is not none
    or not last Driver.read_history returned :history(_)
    or has_seen_disagreement(goal.steps)
    or Driver.change returned :unreadable(_)

  // A step that's still in doubt is remembered for the next visit.
  claim migration.unanswered is none
    or is_awaiting_last_change(migration)
    or (not Driver.change called and migration.unanswered == old migration.unanswered)

  // A hand repair is asked for if a history disagrees or can't be read, a change is refused or an
  // undo fails.
  claim if has_seen_wrong_history(goal) or was_unreadable() or has_undo_failed() {
    migration.outcome is not none and migration.needs_repair()
  }

  // At a version that this run's changes don't explain, it gets no more of them, and needs a
  // repair.
  claim before Driver.change(_, change, _) { is_our_doing(change.version_before(), old migration) }
  claim if migration.final_version() is some(version) {
    is_our_doing(version, old migration)
      or (migration.outcome is not none and migration.needs_repair())
  }

  // After a step has failed, it needs a repair unless it's known to be back where it started.
  claim (migration.failure is not none) == has_failed(old migration)
  claim if migration.failure is not none and not migration.needs_repair() {
    migration.position is some(position) and migration.final_version() == position.start
  }

  // It needs one if its version isn't known, unless the run has never read it or changed it.
  claim if migration.final_version() is none and not migration.needs_repair() {
    (old migration).position is none and not has_read_history() and not Driver.change called
  }

  // Steps are undone just when one has failed, so a step that fails isn't tried again.
  claim before Driver.change(_, change, _) {
    (change.direction is :undo) == has_failed(old migration) and not has_undo_failed()
  }

  // Before each undo, the caller is shown that a rollback is under way, so that it can save that.
  claim before Driver.change(_, change, _) {
    if change.direction is :undo {
      last call_save_repair(migration: shown) returned _
        and shown.outcome is none
        and shown.failure is not none
        and shown.final_version() != shown.position?.start
    }
  }

  // A step is applied only if the run hasn't halted. That's asked anew after anything that waits.
  claim before Driver.change(_, change, _) {
    if change.direction is :apply { is_cleared_to_apply() }
  }

  // A visit that begins after an interrupt applies no step, and only such a visit is cut short.
  claim before Driver.change(_, change, _) {
    if assignment.follows_interrupt { change.direction is :undo }
  }

  claim if migration.outcome is some(:interrupted) { assignment.follows_interrupt }

  // A failed step is told of once, before anything else is done.
  claim before call_save_repair { has_told_of_failure(old migration) }
  claim has_told_of_failure(old migration)

  // A visit ends only for a reason, and its outcome gives the true one. So a database that keeps
  // answering reaches the target, or is walked back as far as it may be.
  claim ended_rightly(migration, old migration, goal)

  while read_history(edit migration, assignment) {
    invariant keeps_start(old migration.position, migration.position)
    invariant not has_seen_wrong_history(goal)
    invariant every Driver.change(changed, _, _) returned _ { changed == assignment.customer }
    invariant (not Driver.change called
        and not Driver.read_history called
        and migration == old migration)
      or (is_last_reply_lost() and is_awaiting_last_change(migration))
    invariant has_only_risen(old migration, migration)
    invariant migration.outcome is none
    invariant not was_unreadable() and not has_undo_failed()
    invariant (migration.failure is not none) == has_failed(old migration)
    invariant has_told_of_failure(old migration)

    make_moves(edit migration, assignment, save_repair)
    if migration.unanswered is none { return }
  }
}

// Returns false if the history couldn't be read.
fn read_history(edit migration: Migration, assignment: Assignment) -> Bool {
  Assignment { customer, goal, patience, .. } = assignment
  timing = patience.timing()
  reply = tasks.limit_waits(patience.reply_timeout, () => Driver.read_history(customer, timing))
  match reply {
    :history(recorded) => migration.note_history(goal, recorded, patience.tries)
    :unreadable(reason) => migration.note_unreadable(reason)
    :busy => migration.note_setback(:busy, patience.tries)
    :timed_out | :canceled | :malformed => {
      wait_for_deadline(timing)
      migration.note_setback(:no_reply, patience.tries)
    }
  }

  reply is :history(_)
}

// Runs steps until there's an outcome, the database is busy or a reply is lost.
fn make_moves(edit migration: Migration, assignment: Assignment, save_repair: fn(Str, Migration)) {
  claim before Driver.change { not has_lost_reply() }

  claim has_noted_failures(old migration, migration)
  claim if (old migration).outcome is none
      and (old migration).position is not none
      and (old migration).unanswered is none {
    ended_rightly(migration, old migration, assignment.goal)
  }

  claim has_noted_replies(old migration, migration, assignment.goal)
  claim keeps_start(old migration.position, migration.position)
  claim has_only_risen(old migration, migration)

  Assignment { customer, goal, patience, follows_interrupt } = assignment
  while migration.next_move(goal) is some(move) {
    invariant not has_lost_reply()
    invariant if (old migration).outcome is none and migration.outcome is not none {
      ended_rightly(migration, old migration, goal)
    }

    invariant has_noted_failures(old migration, migration)
    invariant has_told_of_failure(old migration)
    invariant has_noted_replies(old migration, migration, goal)
    invariant migration.position?.start == (old migration.position)?.start

    // This is why each change starts from the version that the last reply gave.
    invariant if migration.outcome is none and migration.position is some(now) {
      if Driver.change called {
        last_reply_gave(now.version)
      } else {
        now == old migration.position
      }
    }

    invariant has_only_risen(old migration, migration)

    if move.direction is :apply and follows_interrupt { return migration.interrupt() }

    // This may wait, so it comes before the request's time starts, and before the look for a halt.
    call_save_repair(save_repair, customer, migration)
    if move.direction is :apply and SharedBrake.is_halted() { return migration.hold_back() }

    change = change_for(move, goal)
    timing = patience.timing()
    match tasks.limit_waits(patience.reply_timeout, () => Driver.change(customer, change, timing)) {
      :done => migration.note_done(move)
      :busy => return migration.note_setback(:busy, patience.tries)
      :failed(reason) => {
        migration.note_failure(move, reason)
        if move.direction is :apply { SharedBrake.note_failure() }
      }
      :other_history(recorded) => migration.note_other_history(goal, recorded)
      :unreadable(reason) => migration.note_unreadable(reason)
      :lost | :timed_out | :canceled | :malformed => {
        wait_for_deadline(timing)
        return migration.note_lost_reply(move)
      }
    }
  }
}

// A request whose reply was lost may still be on its way, or running. Until its deadline, the
// server's slot isn't really free, and the history can't show that a step won't happen.
fn wait_for_deadline(timing: Timing) { _ = tasks.sleep(timing.deadline - Clock.monotonic()) }

// A claim can name this function's calls, and not a closure's.
fn call_save_repair(save_repair: fn(Str, Migration), customer: Str, migration: Migration) {
  save_repair(customer, migration)
}

fn change_for(move: Move, goal: Goal) -> Change {
  index = move.number - 1
  Change { direction: move.direction, step: goal.steps[index], earlier: goal.steps[..index] }
}
