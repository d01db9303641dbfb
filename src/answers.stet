// What one database's answers say about it. These are terms for claims, and look only at the calls
// of the driver, so they share nothing with the code that keeps a Migration up to date.
import ./driver { Driver }
import ./history { agrees }
import ./plan { Step }

pub spec fn has_read_history() -> Bool { Driver.read_history returned :history(_) }

pub spec fn was_unreadable() -> Bool {
  Driver.read_history returned :unreadable(_) or Driver.change returned :unreadable(_)
}

// A history isn't the official one, whether it was read or came with a refusal.
pub spec fn has_seen_disagreement(steps: [Step]) -> Bool {
  was_read = any Driver.read_history returned :history(recorded) { not agrees(recorded, steps) }

  was_read or any Driver.change returned :other_history(recorded) { not agrees(recorded, steps) }
}

pub spec fn has_lost_reply() -> Bool {
  Driver.change returned :lost | :timed_out | :canceled | :malformed
}

// The history has been read since each lost reply.
pub spec fn are_lost_replies_settled() -> Bool {
  after Driver.change(changed, _, _) returned :lost | :timed_out | :canceled | :malformed {
    Driver.read_history(changed, _) returned :history(_)
  }
}

pub spec fn is_last_reply_lost() -> Bool {
  last Driver.change returned :lost | :timed_out | :canceled | :malformed
}

// The database's latest answer puts it at this version. If the reply to a change was lost, that's
// the history that was read afterward.
pub spec fn was_last_answer(version: Int) -> Bool {
  was_read = last Driver.read_history returned :history(recorded) and recorded.size == version
  last_reply_gave(version) or (was_read and (not Driver.change called or is_last_reply_lost()))
}

pub spec fn last_reply_gave(version: Int) -> Bool {
  last Driver.change(_, change, _) returned reply and match reply {
    :done => version == change.version_after()
    :busy | :failed(_) => version == change.version_before()
    :other_history(recorded) => version == recorded.size
    :unreadable(_) | :lost | :timed_out | :canceled | :malformed => false
  }
}

// No history has had more steps than this, and no later step has been reported as applied.
pub spec fn no_answer_is_past(version: Int) -> Bool {
  histories_stop_there = every Driver.read_history returned reply {
    if reply is :history(recorded) { recorded.size <= version }
  }

  histories_stop_there
    and every Driver.change(_, change, _) returned reply {
      if reply is :done { change.earlier.size < version }
    }
}

// The latest change can have left the database at this version.
pub spec fn last_change_explains(version: Int) -> Bool {
  last Driver.change(_, change, _) returned reply and match reply {
    :done => version == change.version_after()
    :busy | :failed(_) => version == change.version_before()
    :other_history(_) | :unreadable(_) => false
    :lost | :timed_out | :canceled | :malformed =>
      version == change.version_before() or version == change.version_after()
  }
}

pub spec fn has_undo_failed() -> Bool {
  any Driver.change(_, change, _) returned :failed(_) { change.direction is :undo }
}

// The latest read or the latest change was turned away as busy, or got no reply.
pub spec fn has_had_setback() -> Bool {
  last Driver.read_history returned :busy | :timed_out | :canceled | :malformed
    or last Driver.change returned :busy
    or is_last_reply_lost()
}
