// One stretch of work on one customer's database.
import tasks
import ./answers {
  has_had_setback, has_undo_failed, last_change_explains, are_lost_replies_settled, has_lost_reply,
  has_read_history, has_seen_disagreement, is_last_reply_lost, last_reply_gave, no_answer_is_past,
  was_last_answer,
}
import ./driver { Change, Driver, Timing }
import ./history { agrees }
import ./migration { Goal, Migration, Move, Position, Tries }

pub data Patience { lock_timeout: Duration, reply_timeout: Duration, tries: Tries }

fn Patience.timing(self) -> Timing {
  Timing { lock_timeout: @lock_timeout, deadline: Clock.monotonic() + @reply_timeout }
}

// If the migration has no outcome afterward, the database has to be visited again later.
pub fn visit(edit migration: Migration, customer: Str, goal: Goal, patience: Patience) {
  // A database that has its outcome is never visited again.
  require migration.outcome is none

  // Nothing is changed unless the history that was last read is the official one.
  claim before Driver.change(changed, _, _) {
    last Driver.read_history(changed, _) returned :history(recorded)
      and agrees(recorded, goal.steps)
  }

  // Once any answer has shown a wrong history, nothing is changed, and there's no later visit.
  claim before Driver.change(_, _, _) { not has_seen_wrong_history(goal) }
  claim if has_seen_wrong_history(goal) { migration.outcome is not none }

  // Each request is for an official step, and names just the steps that come before it.
  claim before Driver.change(_, change, _) {
    index = change.earlier.size
    index < goal.steps.size
      and change.step == goal.steps[index]
      and change.earlier == goal.steps[..index]
  }

  // No step past the target is applied, and no irreversible step is undone.
  claim before Driver.change(_, change, _) {
    match change.direction {
      :apply => change.earlier.size < goal.target
      :undo => not change.step.is_irreversible
    }
  }

  // No step is undone that the database had when its history was first read.
  claim before Driver.change(_, change, _) {
    if change.direction is :undo {
      if old migration.position is some(position) {
        change.earlier.size >= position.start
      } else {
        any Driver.read_history(_, _) returned :history(recorded) {
          change.earlier.size >= recorded.size
        }
      }
    }
  }

  claim keeps_start(old migration.position, migration.position)

  // After a lost reply, nothing more is sent until the history has been read again.
  claim before Driver.change(_, _, _) { are_lost_replies_settled() }

  // Every request is for this customer.
  claim before Driver.read_history(asked, _) { asked == customer }
  claim before Driver.change(changed, _, _) { changed == customer }

  // The history is read at the start, and after that only to settle a lost reply.
  claim before Driver.read_history(_, _) { not Driver.change called or is_last_reply_lost() }

  // Each change starts from the version that the database last gave. So none is skipped, and one
  // that the history shows as done isn't sent again.
  claim before Driver.change(_, change, _) { was_last_answer(change.version_before()) }

  // No step is applied that the database has been known to have, in this visit or an earlier one.
  claim before Driver.change(_, change, _) {
    if change.direction is :apply {
      (old migration).is_going_up()
        and (old migration).reached() <= change.earlier.size
        and no_answer_is_past(change.earlier.size)
    }
  }

  // What this visit learned of that is kept for the next.
  claim has_only_risen(old migration, migration)

  // The version for the report is the one that the database last gave, in this visit if it
  // answered.
  claim if migration.final_version() is some(version) {
    (was_last_answer(version)
        and are_lost_replies_settled()
        and not has_seen_disagreement(goal.steps))
      or (not has_read_history() and (old migration).final_version() == version)
  }

  // And it's missing only if the history couldn't be read, or disagrees.
  claim migration.final_version() is not none
    or not last Driver.read_history returned :history(_)
    or has_seen_disagreement(goal.steps)

  // A step that's still in doubt is remembered for the next visit.
  claim migration.unanswered is none
    or is_awaiting_last_change(migration)
    or (not Driver.change called and migration.unanswered == old migration.unanswered)

  // A hand repair is asked for if a history disagrees or can't be read, a change is refused or an
  // undo fails.
  claim if has_seen_wrong_history(goal)
      or Driver.read_history returned :unreadable(_)
      or has_undo_failed() {
    migration.outcome is not none and migration.needs_repair()
  }

  // So it is if the database is at a version that this run's changes don't explain. It then gets no
  // more.
  claim before Driver.change(_, change, _) { is_our_doing(change.version_before(), old migration) }
  claim if migration.final_version() is some(version) {
    is_our_doing(version, old migration)
      or (migration.outcome is not none and migration.needs_repair())
  }

  // And if a step has failed, and the database isn't known to be back where it started.
  claim (migration.failure is not none) == has_failed(old migration)
  claim if migration.failure is not none and not migration.needs_repair() {
    migration.position is some(position) and migration.final_version() == position.start
  }

  // And if its version isn't known, unless the run has never read it and so hasn't changed it.
  claim if migration.final_version() is none and not migration.needs_repair() {
    (old migration).position is none and not has_read_history() and not Driver.change called
  }

  // Steps are undone just when one has failed, so a step that fails isn't tried again.
  claim before Driver.change(_, change, _) {
    (change.direction is :undo) == has_failed(old migration) and not has_undo_failed()
  }

  // A visit ends only for a reason, and its outcome gives the true one. So a database that keeps
  // answering reaches the target, or is walked back as far as it may be.
  claim ended_rightly(migration, old migration, goal)

  while read_history(edit migration, customer, goal, patience) {
    invariant keeps_start(old migration.position, migration.position)
    invariant not has_seen_wrong_history(goal)
    invariant every Driver.change(changed, _, _) returned _ { changed == customer }
    invariant (not Driver.change called
        and not Driver.read_history called
        and migration == old migration)
      or (is_last_reply_lost() and is_awaiting_last_change(migration))
    invariant has_only_risen(old migration, migration)
    invariant migration.outcome is none
    invariant not Driver.read_history returned :unreadable(_) and not has_undo_failed()
    invariant (migration.failure is not none) == has_failed(old migration)
    invariant migration.position is not none or not Driver.change called

    make_moves(edit migration, customer, goal, patience)
    if migration.unanswered is none { return }
  }
}

// The starting version comes from a history that was read, and then never changes.
spec fn keeps_start(was: Position?, now: Position?) -> Bool {
  if was is some(first) {
    now?.start == first.start
  } else if now is some(position) {
    any Driver.read_history(_, _) returned :history(recorded) { recorded.size == position.start }
  } else {
    true
  }
}

// Until there's a failure or an outcome, the version is the highest that the database has given.
spec fn has_only_risen(was: Migration, now: Migration) -> Bool {
  if now.is_going_up() {
    was.is_going_up() and was.reached() <= now.reached() and no_answer_is_past(now.reached())
  }
}

spec fn ended_rightly(now: Migration, was: Migration, goal: Goal) -> Bool {
  version = now.final_version()
  match now.outcome {
    some(:at_target) => now.failure is none and version == goal.target
    some(:past_target) => now.failure is none and version is some(known) and known > goal.target
    some(:rolled_back) =>
      now.failure is not none and version is not none and version == now.position?.start
    some(:blocked(number)) => now.failure is not none
      and version == number
      and (now.position?.start else 0) < number
      and goal.steps.get(number - 1) is some(step)
      and step.is_irreversible
    some(:undo_failed(_)) => has_undo_failed()
    some(:disagrees(_)) => has_seen_disagreement(goal.steps)
    some(:unreadable(_)) => Driver.read_history returned :unreadable(_)
    some(:changed_by_others) => version is some(known) and not is_our_doing(known, was)
    some(:gave_up(_)) | none =>
      has_had_setback() or was.unanswered is not none and now.outcome is not none
  }
}

spec fn has_failed(was: Migration) -> Bool {
  was.failure is not none or Driver.change returned :failed(_)
}

// The database can be at this version without anyone else's help.
spec fn is_our_doing(version: Int, was: Migration) -> Bool {
  last_change_explains(version) or (not Driver.change called and was.may_be_at(version))
}

spec fn is_awaiting_last_change(now: Migration) -> Bool {
  last Driver.change(_, change, _) returned _
    and now.unanswered is some(move)
    and move.direction == change.direction
    and move.number == change.earlier.size + 1
}

spec fn has_noted_failures(was: Migration, now: Migration) -> Bool {
  (now.failure is not none) == has_failed(was)
    and (if has_undo_failed() { now.outcome is some(:undo_failed(_)) })
    and (if Driver.change returned :other_history(_) {
      now.outcome is some(:disagrees(_) | :changed_by_others)
    })
    and (if was.outcome is not none { now == was and not Driver.change called })
    and (if was.outcome is none and now.failure is not none and not now.needs_repair() {
      now.position is some(position) and now.final_version() == position.start
    })
    and (if was.outcome is none and now.final_version() is none and not now.needs_repair() {
      was.position is none
    })
}

// Where a run of changes leaves the version.
spec fn has_noted_replies(was: Migration, now: Migration, goal: Goal) -> Bool {
  is_untouched = not Driver.change called
    and now.final_version() == was.final_version()
    and now.unanswered == was.unanswered
  is_in_doubt = is_last_reply_lost() and is_awaiting_last_change(now) and now.outcome is none
  is_answered = now.final_version() is some(version)
    and last_reply_gave(version)
    and not has_lost_reply()
    and not has_seen_disagreement(goal.steps)
  is_refused =
    now.final_version() is none and now.unanswered is none and has_seen_disagreement(goal.steps)
  is_untouched or is_in_doubt or is_answered or is_refused
}

// A change was refused because of the history, or a history that was read disagrees.
spec fn has_seen_wrong_history(goal: Goal) -> Bool {
  Driver.change returned :other_history(_) or has_seen_disagreement(goal.steps)
}

// Returns false if the history couldn't be read.
fn read_history(edit migration: Migration, customer: Str, goal: Goal, patience: Patience) -> Bool {
  timing = patience.timing()
  reply = tasks.limit_waits(patience.reply_timeout, () => Driver.read_history(customer, timing))
  match reply {
    :history(recorded) => migration.note_history(goal, recorded, patience.tries)
    :unreadable(reason) => migration.note_unreadable(reason)
    :busy => migration.note_setback(:busy, patience.tries)
    :timed_out | :canceled | :malformed => {
      wait_out(timing)
      migration.note_setback(:no_reply, patience.tries)
    }
  }

  reply is :history(_)
}

// Runs steps until there's an outcome, the database is busy or a reply is lost.
fn make_moves(edit migration: Migration, customer: Str, goal: Goal, patience: Patience) {
  claim before Driver.change(_, _, _) { not has_lost_reply() }

  claim has_noted_failures(old migration, migration)
  claim if (old migration).outcome is none
      and (old migration).position is not none
      and (old migration).unanswered is none {
    ended_rightly(migration, old migration, goal)
  }

  claim has_noted_replies(old migration, migration, goal)
  claim keeps_start(old migration.position, migration.position)
  claim has_only_risen(old migration, migration)

  while migration.next_move(goal) is some(move) {
    invariant not has_lost_reply()
    invariant if (old migration).outcome is none and migration.outcome is not none {
      ended_rightly(migration, old migration, goal)
    }

    invariant has_noted_failures(old migration, migration)
    invariant has_noted_replies(old migration, migration, goal)
    invariant migration.position?.start == (old migration.position)?.start
    invariant if migration.outcome is none and migration.position is some(now) {
      if Driver.change called {
        last_reply_gave(now.version)
      } else {
        now == old migration.position
      }
    }

    invariant has_only_risen(old migration, migration)

    change = change_for(move, goal)
    timing = patience.timing()
    match tasks.limit_waits(patience.reply_timeout, () => Driver.change(customer, change, timing)) {
      :done => migration.note_done(move)
      :busy => return migration.note_setback(:busy, patience.tries)
      :failed(reason) => migration.note_failure(move, reason)
      :other_history(recorded) => migration.note_other_history(goal, recorded)
      :lost | :timed_out | :canceled | :malformed => {
        wait_out(timing)
        return migration.note_lost_reply(move)
      }
    }
  }
}

// A request whose reply was lost may still be on its way, or running. Until its deadline, the
// server's slot isn't really free, and the history can't show that a step won't happen.
fn wait_out(timing: Timing) { _ = tasks.sleep(timing.deadline - Clock.monotonic()) }

fn change_for(move: Move, goal: Goal) -> Change {
  index = move.number - 1
  Change { direction: move.direction, step: goal.steps[index], earlier: goal.steps[..index] }
}
