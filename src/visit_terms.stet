// Terms for the claims in visit.stet, which set a Migration beside the driver's answers.
part of visit

// The starting version comes from a history that was read, and then never changes.
spec fn keeps_start(was: Position?, now: Position?) -> Bool {
  if was is some(first) {
    now?.start == first.start
  } else if now is some(position) {
    any Driver.read_history returned :history(recorded) { recorded.size == position.start }
  } else {
    true
  }
}

// Until there's a failure or an outcome, the version is the highest that the database has given.
spec fn has_only_risen(was: Migration, now: Migration) -> Bool {
  if now.is_going_up() {
    was.is_going_up() and was.reached() <= now.reached() and no_answer_is_past(now.reached())
  }
}

// What each outcome says about the database, and about the answers that led to it.
spec fn ended_rightly(now: Migration, was: Migration, goal: Goal) -> Bool {
  version = now.final_version()
  match now.outcome {
    some(:at_target) => now.failure is none and version == goal.target
    some(:past_target) => now.failure is none and version is some(known) and known > goal.target
    some(:rolled_back) =>
      now.failure is not none and version is not none and version == now.position?.start
    some(:blocked(number)) => now.failure is not none
      and version == number
      and (now.position?.start else 0) < number
      and goal.steps.get(number - 1) is some(step)
      and step.is_irreversible
    some(:undo_failed(_)) => has_undo_failed()
    some(:disagrees(_)) => has_seen_disagreement(goal.steps)
    some(:unreadable(_)) => was_unreadable()
    some(:changed_by_others) => version is some(known) and not is_our_doing(known, was)
    // A reply that was lost in an earlier visit can turn out to have been the last try.
    some(:gave_up(_)) => has_had_setback() or was.unanswered is not none
    // Only a database that's on its way up is held back, and only when the run has halted.
    some(:held_back) => now.failure is none
      and version is some(known)
      and known < goal.target
      and last SharedBrake.is_halted returned true
    some(:interrupted) => now.failure is none and version is some(known) and known < goal.target
    some(:skipped) => false
    none => has_had_setback()
  }
}

spec fn has_failed(was: Migration) -> Bool {
  was.failure is not none or Driver.change returned :failed(_)
}

// The database can be at this version without anyone else's help.
spec fn is_our_doing(version: Int, was: Migration) -> Bool {
  last_change_explains(version) or (not Driver.change called and was.may_be_at(version))
}

// The move that's in doubt is the latest change.
spec fn is_awaiting_last_change(now: Migration) -> Bool {
  last Driver.change(_, change, _) returned _
    and now.unanswered is some(move)
    and move.direction == change.direction
    and move.number == change.earlier.size + 1
}

// Where a run of changes leaves the failure and the need for a repair.
spec fn has_noted_failures(was: Migration, now: Migration) -> Bool {
  (now.failure is not none) == has_failed(was)
    and (if has_undo_failed() { now.outcome is some(:undo_failed(_)) })
    and (if Driver.change returned :other_history(_) {
      now.outcome is some(:disagrees(_) | :changed_by_others)
    })
    and (if Driver.change returned :unreadable(_) { now.outcome is some(:unreadable(_)) })
    and (if was.outcome is not none { now == was and not Driver.change called })
    and (if was.outcome is none and now.failure is not none and not now.needs_repair() {
      now.position is some(position) and now.final_version() == position.start
    })
    and (if was.outcome is none and now.final_version() is none and not now.needs_repair() {
      was.position is none
    })
}

// Where a run of changes leaves the version.
spec fn has_noted_replies(was: Migration, now: Migration, goal: Goal) -> Bool {
  is_untouched = not Driver.change called
    and now.final_version() == was.final_version()
    and now.unanswered == was.unanswered
  is_in_doubt = is_last_reply_lost() and is_awaiting_last_change(now) and now.outcome is none
  is_answered = now.final_version() is some(version)
    and last_reply_gave(version)
    and not has_lost_reply()
    and not has_seen_disagreement(goal.steps)
  is_refused = now.final_version() is none
    and now.unanswered is none
    and (has_seen_disagreement(goal.steps) or Driver.change returned :unreadable(_))
  is_untouched or is_in_doubt or is_answered or is_refused
}

// A change was refused because of the history, or a history that was read disagrees.
spec fn has_seen_wrong_history(goal: Goal) -> Bool {
  Driver.change returned :other_history(_) or has_seen_disagreement(goal.steps)
}

// The run hadn't halted when that was last asked, and no request or save has come since.
spec fn is_cleared_to_apply() -> Bool {
  last SharedBrake.is_halted returned false
    and after Driver.read_history returned _ { SharedBrake.is_halted called }
    and after Driver.change returned _ { SharedBrake.is_halted called }
    and after call_save_repair returned _ { SharedBrake.is_halted called }
}

// The brake has been told once if the customer's first failure has come, and otherwise not at all.
spec fn has_told_of_failure(was: Migration) -> Bool {
  SharedBrake.note_failure.calls.size == if was.failure is none and has_failed(was) { 1 } else { 0 }
}
